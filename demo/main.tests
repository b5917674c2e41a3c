import system { FakeLog, FakeStdout }

test "the demo names the four mappings that don't end on a host page's edge" {
  var stdout = FakeStdout.new()
  code = with Console = edit stdout, Log = FakeLog.new() { main() }
  expect code == 0
  expect stdout.out.utf8_lossy().trim_end() == """
    The galley is set in Garamond.
    A stray store: can't store at 0x08050ffc: the page's protection forbids it.

    mapping  from        pages  checked      because
    text     0x08050000      1  fetch        the host page has mixed protections
    data     0x08051000      3  store        the host page has mixed protections
    heap     0x08074000      1  load, store  part of the host page isn't mapped
    stack    0xbffe1000      3  load, store  the host page has mixed protections
    """
}
