// Finds a job by a part of its name or its owner's.
import unicode
import ./cluster { Job }

// What has been typed, and whether it matched no job.
pub data Search { text: Text = "", has_failed: Bool = false }

// The position of the next job whose name or owner contains the text, in any case. It goes round
// from the bottom to the top, so the job at `after` is tried last.
pub fn next_match(jobs: [Job], after: Size, text: Str) -> Size? {
  wanted = search_key(text)
  for step in 1..=jobs.size {
    position = (after + step) % jobs.size
    job = jobs[position]
    if search_key(job.name).contains(wanted) or search_key(job.owner).contains(wanted) {
      return position
    }
  }

  none
}

// Texts that differ only in case have the same key. Turkish pairs I with ı and İ with i, and other
// languages pair I with i, so all four count as one letter.
fn search_key(text: Str) -> Text {
  key = unicode.name_key(text)
  if key.is_ascii() { return key }

  // By now an İ is an i and a separate dot. Any other accent has to be joined to the new i.
  unicode.nfc(key.replace("ı", "i").replace("i\u{307}", "i"))
}
