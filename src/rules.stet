// The rules in NOTES.md, each as a test of one repair before and after a change. They share no code
// with the checks that the mutations make, so that one slip can't get past both.
part of state

fn is_written_by(user_id: Str, was: Repair?, now: Repair) -> Bool {
  earlier = was else return now.author_id == user_id
  is_same = earlier.title == now.title and earlier.reason == now.reason and earlier.plan == now.plan
  now.author_id == earlier.author_id and (is_same or now.author_id == user_id)
}
