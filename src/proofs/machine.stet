// Why the machine only ever looks at instructions, registers and fields that exist.

part of machine

spec fn Frame.is_in(self, download: Download) -> Bool {
  @method < download.methods.size
    and 0 <= @instruction < download.methods[@method].code.size
    and @first_register >= 0
}

// Where the frame's registers end.
spec fn Frame.end(self, download: Download) -> Int {
  @first_register + (download.methods.get(@method)?.register_count() else 0)
}

// Each caller is at a call, and its registers end before those of the frame that it called.
spec fn are_waiting(download: Download, callers: [Frame], last_start: Int) -> Bool {
  every i, caller in callers {
    caller.is_in(download)
      and download.methods[caller.method].code[caller.instruction] is :call(_)
      and caller.end(download) <= (callers.get(i + 1)?.first_register else last_start)
  }
}

spec fn Object.fits(self, download: Download, field_count: Int) -> Bool {
  @class < download.classes.size
    and @first_field >= 0
    and @first_field + download.classes[@class].field_count <= field_count
}
