// A lead's button for giving a repair to another author.
import calls
import ../../src/handovers
import ../../src/repairs { Detail }
import ./reason_button { StepDialog }

pub view HandOverButton(repair: Detail) {
  live decision = calls.deciding_on(repair.revision)
  var is_asking = false

  <button type="button" class="ghost" on.click={@is_asking = true}>"Hand over"</button>
  if @is_asking {
    <StepDialog
      question="Hand this repair over?"
      detail="{repair.author} has it now. The new author takes over editing it, running it and explaining its mismatches."
      accept="Hand it over"
      on.cancel={@is_asking = false}
      on.submit={
        await Server.handovers.hand_over(@decision.seen, form)
        @is_asking = false
      }
    >
      <NewAuthorField repair={repair}/>
      <div><label>"Reason" <textarea name="reason" required></textarea></label></div>
    </StepDialog>
  }
}

view NewAuthorField(repair: Detail) {
  live candidates = Server.handovers.candidates(repair.number)

  <div>
    <label>
      "New author"
      <select name="to" required autofocus>
        <option value="">"Pick someone"</option>
        for person in @candidates else [] { <option value={person.id}>{person.name}</option> }
      </select>
    </label>
  </div>
  if repair.approval is not none {
    <small class="muted">
      "It stays approved, so it can't go to whoever tried or approved it. For that, take back the approval first."
    </small>
  } else if repair.stage is :needs_approval {
    <small class="muted">
      "If it goes to {repair.trial?.by.name else ""}, who tried it, someone else has to try it again."
    </small>
  }
}
