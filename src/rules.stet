// The rules in NOTES.md, each as a test of one repair before and after a change. They share no code
// with the checks that the mutations make, so that one slip can't get past both.
part of state

fn is_written_by(user_id: Str, was: Repair?, now: Repair) -> Bool {
  earlier = was else return now.author_id == user_id
  is_same = earlier.title == now.title and earlier.reason == now.reason and earlier.plan == now.plan
  now.author_id == earlier.author_id and (is_same or now.author_id == user_id)
}

fn is_tried_by_colleague(user_id: Str, was: Repair?, now: Repair) -> Bool {
  trial = now.trial else return true
  was?.trial == trial or (trial.by == user_id and user_id != now.author_id)
}

fn edit_cancels(was: Repair, now: Repair) -> Bool {
  now.plan == was.plan or (now.plan.version > was.plan.version and now.trial is none)
}
