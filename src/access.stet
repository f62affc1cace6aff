// Who may see and do what. State's repairs are private, so queries and mutations get them from
// these functions, and don't test the caller themselves.
part of state

// ## Reading
// The whole team may read every repair. Each function takes a User, which only someone who is
// signed in has, so a route for visitors can't call it.

pub fn State.repair(self, _user: User, number: Int) -> Repair {
  @repairs.get(number) else fail calls.not_found("There's no repair #{number}.")
}
