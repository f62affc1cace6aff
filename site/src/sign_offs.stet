// The steps of a repair in a row, each with who took it.
import icons { Icon }
import locale
import ../../src/repairs { Detail, Signature }

pub view SignOffs(repair: Detail) {
  <ol class="sign-offs" class.void={repair.stage is :withdrawn} aria-label="Sign-offs">
    <SignOff title="Written up" by={repair.written_up}/>
    <SignOff
      title="Tried"
      by={if repair.stage is :needs_trial { none } else { repair.trial?.by }}
      differs={repair.stage is :trial_differs}
    />
    <SignOff title="Approved" by={repair.approval}/>
    <SignOff
      title="Run"
      by={repair.run?.by}
      unsigned={if repair.stage is :running { "In progress" } else { "Not yet" }}
      differs={not repair.mismatches.is_empty()}
    />
  </ol>
}

view SignOff(title: Str, by: Signature?, differs: Bool = false, unsigned: Str = "Not yet") {
  <li class.signed={by is not none} class.differs={differs}>
    <strong>
      <Icon
        name={
          if differs {
            icons.circle_x
          } else if by is none {
            icons.circle_dashed
          } else {
            icons.circle_check
          }
        }
      />
      {title}
    </strong>
    <span class="signer">{by?.name else unsigned}</span>
    if by is some(signature) { <small>{locale.date_time(signature.at)}</small> }
  </li>
}
