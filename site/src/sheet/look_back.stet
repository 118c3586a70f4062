// A look back at a failed try, which takes the place of the tray, the remark and the key.
import ../desk/desk
import ../draw/chart { Chart }
import ../draw/handwriting { Hand }
import ../rules/leaf { Leaf, Look }
import ../rules/trial { Trial }
import ../rules/wording
import ./earlier_later { EarlierLater }

// `trial` is the try at the step that's looked at.
pub view LookBack(leaf: Leaf, look: Look, trial: Trial) {
  live sacs = wording.nearness(leaf.arrangement.tree, trial.lungs)

  <div class="readings">
    <p class="caption"><Hand text={wording.caption(leaf, look, trial)}/></p>
    <p class="nearness">
      for i, words in @sacs key i {
        <span>
          <Hand text={if i + 1 < @sacs.size { words + "," } else { words }}/>
        </span>
        " "
      }
    </p>
  </div>
  <div class="leaving">
    <button class="pencilled" on.click={desk.start_over()}><Hand text="Back"/></button>
    <button class="pencilled start" on.click={desk.start_from_look()}>
      <Hand text="Start from this"/>
    </button>
  </div>
  <div class="study">
    <Chart arrangement={leaf.shown_arrangement()} step={look.step}/>
    <EarlierLater
      class="tries"
      noun="try"
      has_earlier={leaf.margin.get(look.note - 1) is not none}
      has_later={leaf.margin.get(look.note + 1) is not none}
      on.go={desk.look_back(look.note + value)}
    />
  </div>
}
