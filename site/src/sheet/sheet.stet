// One page of the notebook.
import ../desk/desk
import ../desk/key
import ../fingers
import ../rules/wording
import ./breath_key { BreathKey }
import ../draw/handwriting { Hand }
import ../rules/leaf { Leaf }
import ./drawing { Drawing }
import ./help { Help, failures_before_help }
import ./index_tabs { NeighbouringTrays }
import ./look_back { LookBack }
import ./margin { Margin }
import ../draw/baby { Baby }
import ../draw/cry { Cry }
import ./trace { LookBackTrace, Trace }
import ./tray { Tray }

pub view Sheet(number: Int, leaf: Leaf) {
  live arrangement = leaf.shown_arrangement()
  live trial = leaf.shown_trial()
  live stage = leaf.stage()
  live margin = leaf.margin_so_far()
  live remark: Text = wording.remark(leaf, fingers.held_piece, key.is_held)

  <div class="sheet {@stage.name}">
    <header>
      <h1><Hand text="The First Breath"/></h1>
      <p class="aim"><Hand text="Keep every sac open for three breaths."/></p>
      <h2><Hand text={leaf.tray.heading()}/></h2>
      <p class="advice"><Hand text={leaf.tray.advice}/></p>
      <NeighbouringTrays number={number}/>
    </header>
    if leaf.tray.is_short() {
      <button class="pencilled all-the-soap" on.click={desk.open_tray(number)}>
        <Hand text="All the soap"/>
      </button>
    }
    <Drawing arrangement={@arrangement} begun={@trial} can_move={leaf.look is none}/>
    if leaf.look is some(look) and @trial is some(trial) {
      <LookBack leaf={leaf} look={look} trial={trial}/>
    } else {
      <aside>
        <Tray arrangement={@arrangement}/>
        if leaf.margin.size() >= failures_before_help and @stage != :crying { <Help/> }
      </aside>
      <p class="remark" role="status"><Hand text={@remark}/></p>
      if @stage == :crying {
        <Afterward has_less_soap={leaf.shorter is not none}/>
      } else {
        <BreathKey is_ready={@arrangement.sacs_in_tray() == 0 and @stage != :crossed_out}/>
      }
    }
    <Margin margin={@margin} looked_at={leaf.look?.note}/>
    <Baby class="baby" is_crying={@stage == :crying}/>
    if @stage == :looking_back and @trial is some(trial) {
      <LookBackTrace arrangement={@arrangement} looked_at={trial}/>
    } else {
      <Trace trial={@trial}/>
    }
    if @stage == :crying { <Cry/> }
  </div>
}

view Afterward(has_less_soap: Bool) {
  <div class="afterward" class.of-three={has_less_soap}>
    <button class="pencilled next" autofocus on.click={desk.open_next_tray()}>
      <Hand text="Next tray"/>
    </button>
    <button class="pencilled" on.click={desk.start_over()}><Hand text="Keep tinkering"/></button>
    if has_less_soap {
      <button class="pencilled" on.click={desk.open_shorter_tray()}>
        <Hand text="Less soap"/>
      </button>
    }
  </div>
}
