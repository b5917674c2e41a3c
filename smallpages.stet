// Gives a program 4 KiB mappings and protections on a simulated host whose pages are 16 KiB.

pub module

import ./src/failures
import ./src/file_ids
import ./src/host
import ./src/memory
import ./src/plan
import ./src/protection
import ./src/sizes
import ./src/small_page
import ./src/source

pub type Rights = protection.Rights

pub const small_page_size = sizes.small_page_size
pub const host_page_size = sizes.host_page_size

pub type Memory = memory.Memory
pub type Source = source.Source
pub type Placement = memory.Placement
pub type FileId = file_ids.FileId
pub type FileMode = host.FileMode

pub type Access = protection.Access
pub type Protection = protection.Protection
pub const no_access: Protection = protection.no_access
pub const read_only: Protection = protection.read_only
pub const read_write: Protection = protection.read_write
pub const read_execute: Protection = protection.read_execute

pub type Fault = failures.Fault
pub type Cause = small_page.Cause
pub type Refusal = failures.Refusal

pub type Report = memory.Report
pub type Loss = memory.Loss
pub type Reason = plan.Reason
