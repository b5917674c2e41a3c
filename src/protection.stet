// The kinds of access, and which of them a page allows.

pub type Access = load | store | fetch

// The three rights are independent, so a page that can be written needn't be readable.
pub data Protection { can_load: Bool = false, can_store: Bool = false, can_fetch: Bool = false }

pub const no_access = Protection {}
pub const read_only = Protection { can_load: true }
pub const read_write = Protection { can_load: true, can_store: true }
pub const read_execute = Protection { can_load: true, can_fetch: true }

pub fn Protection.allows(self, access: Access) -> Bool {
  match access {
    :load => @can_load
    :store => @can_store
    :fetch => @can_fetch
  }
}

expect Access.all.filter(access => read_write.allows(access)) == [:load, :store]
expect Access.all.filter(access => read_execute.allows(access)) == [:load, :fetch]
