// A look back at a failed try, which takes the place of the tray, the remark and the key.
import ../desk/desk
import ../draw/chart { Chart }
import ../draw/handwriting { Hand }
import ../rules/leaf { Leaf, Look }
import ../rules/wording
import ../rules/trial { Trial }

// `trial` is the try at the step that's looked at.
pub view LookBack(leaf: Leaf, look: Look, trial: Trial) {
  live sacs = wording.nearness(leaf.arrangement.tree, trial.lungs)

  <div class="readings">
    <p class="caption"><Hand text={wording.caption(leaf, look, trial)}/></p>
    <p class="nearness">
      for i, words in @sacs key i {
        <span>
          <Hand text={if i + 1 < @sacs.size { words + "," } else { words }}/>
        </span>
        " "
      }
    </p>
  </div>
  <div class="leaving">
    <button class="pencilled" on.click={desk.start_over()}><Hand text="Back"/></button>
    <button class="pencilled start" on.click={desk.start_from_look()}>
      <Hand text="Start from this"/>
    </button>
  </div>
  <div class="study">
    <Chart arrangement={leaf.shown_arrangement()} step={look.step}/>
    <div class="tries">
      if leaf.margin.get(look.note - 1) is not none {
        <button class="pencilled" on.click={desk.look_back(look.note - 1)}>
          <Hand text="Earlier try"/>
        </button>
      }
      if leaf.margin.get(look.note + 1) is not none {
        <button class="pencilled later" on.click={desk.look_back(look.note + 1)}>
          <Hand text="Later try"/>
        </button>
      }
    </div>
  </div>
}
