// What there is to do when a real run's counts weren't the expected ones.
import locale
import ../../src/repairs { Detail, Mismatch }
import ../../src/runs

pub view MismatchPanel(repair: Detail) {
  if repair.stage is :explained {
    <h2>"Explained"</h2>
    <p>"The real run's counts differed, and each difference has been explained."</p>
  } else {
    <h2>"This needs explaining"</h2>
    <p>
      "Until {repair.author.name} or a lead explains a table's count, no other repair to that table can be approved or started."
    </p>
  }
  for mismatch in repair.mismatches key mismatch.table {
    <div class="mismatch stack" class.open={mismatch.explanation is none}>
      <p class="summary">
        <strong class="table-name">{mismatch.table}</strong>
        " changed {locale.number(mismatch.got)}, not {locale.number(mismatch.expected)}"
      </p>
      if mismatch.explanation is some(explanation) {
        <p class="prose">{explanation.text}</p>
        <small class="muted">"Explained by {explanation.by.name}"</small>
      } else if repair.allowed.has(:explain) {
        <ExplanationForm number={repair.number} mismatch={mismatch}/>
      }
    </div>
  }
}

view ExplanationForm(number: Int, mismatch: Mismatch) {
  <form on.submit={await Server.runs.explain(number, mismatch.table, form)}>
    <div>
      <textarea
        name="text"
        aria-label="Explanation for {mismatch.table}"
        placeholder="What happened, and is the data now correct?"
        required
      ></textarea>
    </div>
    <button class="primary" aria-label="Explain {mismatch.table}">"Save the explanation"</button>
  </form>
}
