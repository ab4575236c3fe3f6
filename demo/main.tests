import system { FakeLog, FakeStdout }

test "the demo prints a chunk on each line" {
  var stdout = FakeStdout.new()
  code = with Console = edit stdout, Log = FakeLog.new() { main() }
  expect code == 0
  expect stdout.out.utf8_lossy().lines() == [
    `<?xml version="1.0" encoding="UTF-8"?>`,
    `<p:list xmlns:p="urn:example:prices" xmlns:xsi="http://www.w3.org/2001/XMLSchema-instance" xmlns:ns1="urn:example:parts"><p:terms>Net 30 days</p:terms>`,
    `<p:item xsi:type="ns1:Fastener" cents="450"><ns1:title>Nuts &amp; bolts</ns1:title></p:item>`,
    `<p:item xsi:type="ns1:Tool" cents="1299"><ns1:title>Spanner</ns1:title></p:item>`,
    `</p:list>`,
  ]
}
