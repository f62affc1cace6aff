// Tells a reader that the script on the page isn't the one that they read.
import ../../src/known_versions
import ../../src/repairs { Detail }

// Draws the "It has been edited" card in place of its children, until the reader goes on. Keep it
// drawn for as long as the page is open, since it remembers which version this tab has shown.
pub view UnlessEdited(repair: Detail, children: view()) {
  var read_here = repair.version

  // A call gives up in a long outage, and the reader has seen the script all the same.
  task note_opening {
    run while repair.known_version is none

    loop {
      await Server.known_versions.open(repair.number, @read_here) catch _ {}
      await sleep(5s)
    }
  }

  if replaced_version(repair, @read_here) is some(replaced) {
    <h2>"It has been edited"</h2>
    <p class="alert warning">
      "Version {repair.version} has replaced version {replaced} since you last read it. Read its script and its counts before you go on."
    </p>
    <button
      on.click={
        version = repair.version  // A newer one may come with the answer.
        await Server.known_versions.go_on(repair.number, version)
        @read_here = version
      }
    >
      "Go on with version {repair.version}"
    </button>
  } else {
    children()
  }
}

// The earlier version that the reader last read, or none if they needn't be told of an edit.
fn replaced_version(repair: Detail, read_here: Int) -> Int? {
  may_sign_off = repair.allowed.any(step => step is :record_trial | :approve | :start_run)

  // The server remembers earlier visits. An author is told even before there's a run to start.
  if repair.known_version is some(known) and known < repair.version {
    return if may_sign_off or repair.allowed.has(:revise) { known } else { none }
  }

  // They may have gone on or saved in another tab, and not have noticed that this one changed.
  if may_sign_off and read_here != repair.version { read_here } else { none }
}
