// The boxes of a tip's form that say when it applies, and the rule for where it ends.
import editing { Draft }
import ../../share/crop { Stage, StageNumber }
import ../../share/tip { Tip }
import ../../src/crops { ListedCrop }

// `children` is the box that goes beside the crop's.
pub view CropAndStages(
  edit tip: Draft<Tip>,
  all_crops: List<ListedCrop>,
  saved_last: StageNumber?,
  children: view(),
) {
  live stages: List<Stage> =
    all_crops.first_where(it => it.id == @tip.crop_id.text())?.crop.stages else []

  // Where the adviser means the tip to end. These aren't one variant, since Stet doesn't put typing
  // back after a reload if a box's handler has changed a value that has parts.
  var picked: StageNumber? = none
  var ends_with_first = false

  // What the adviser or this view last put in the box. Any other stage there is a colleague's.
  var own_entry: StageNumber? = saved_last

  // A tip ends at the stage that was picked, or else at the saved one, and only moves from there to
  // keep up with its first.
  fn fill_in_last() {
    first = @tip.first_stage.value() else return
    last = if @ends_with_first { first } else { max(first, @picked else saved_last else first) }
    @tip.last_stage.set(last)
    @own_entry = last
  }

  // A tip can't end before it starts, so one that's to end with the crop's first stage always ends
  // with its own.
  fn note_pick() {
    @own_entry = @tip.last_stage.value()
    @ends_with_first = @own_entry == 0
    @picked = if @ends_with_first { none } else { @own_entry }
  }

  // The old crop's stages, even the saved one, mean nothing for another crop.
  fn clear_stages() {
    @tip.first_stage = Draft<StageNumber>.blank()
    @tip.last_stage = Draft<StageNumber>.blank()
    (@picked, @ends_with_first, @own_entry) = (none, true, none)
  }

  task follow_first_and_saved {
    restart on @tip.first_stage.value(), saved_last

    await next_draw()  // The draft takes in a colleague's change just after it's drawn.
    fill_in_last()
  }

  // No handler runs when the form puts a colleague's stage in the box, as for "Use theirs".
  task drop_replaced_pick {
    restart on @tip.last_stage.value()

    if @tip.last_stage.value() == @own_entry { return }
    (@picked, @ends_with_first) = (none, false)
    fill_in_last()
  }

  <div class="pair">
    <div>
      <label>
        "Crop"
        <select aria-label="Crop" value={edit @tip.crop_id} on.change={clear_stages()} required>
          <option value="">"Choose…"</option>
          for listed in all_crops { <option value={listed.id}>{listed.crop.name}</option> }
        </select>
      </label>
    </div>
    children()
    <StageSelect label="From the start of" stages={@stages} stage={edit @tip.first_stage}/>
    <StageSelect
      label="Until the end of"
      stages={@stages}
      stage={edit @tip.last_stage}
      on.pick={note_pick()}
    />
  </div>
}

view StageSelect(label: Str, stages: List<Stage>, edit stage: Draft<StageNumber>, on.pick) {
  <div>
    <label>
      {label}
      <select aria-label={label} value={edit @stage} on.change={on.pick()} required>
        <option value="">"Choose…"</option>
        for number, choice in stages key number { <option value={number}>{choice.name}</option> }
      </select>
    </label>
  </div>
}
