// Words the line that a build prints for a client.

import ./nouns { counted }
import ./saving { Saving }
import ./writer { Summary }

pub fn line(download_name: Str, summary: Summary, saved: Saving) -> Text {
  claim result.ends_with("(unchanged)") == (saved is :left_alone)

  classes = counted(summary.classes, "class", "classes")
  methods = counted(summary.methods, "method", "methods")
  calls = summary.calls
  text = "{download_name}: {summary.size} bytes, {classes}, {methods}; "
    + "calls: {calls.direct} direct, {calls.virtual} virtual, {calls.missing} with no target"
  if saved is :left_alone { "{text} (unchanged)" } else { text }
}
