// The controls beside the cushion.
import browser
import icons { Icon }
import unicode
import widgets/dialog
import ./design { Message, longest_message }
import ./dyes { Colorway, Palette }
import ./frames
import ./hand { Tool }
import ./play
import ./rustle
import ./sharing
import ./workshop

pub view Tools() {
  <div class="tools" role="group" aria-label="Stroke with">
    for tool in Tool.all {
      <button aria-pressed={tool == play.tool} on.click={play.choose_tool(tool)}>
        match tool {
          :finger => <Icon name={icons.pointer}/>
          :comb => <CombIcon/>
          :palm => <Icon name={icons.hand}/>
          :pen => <Icon name={icons.pen}/>
          :eraser => <Icon name={icons.eraser}/>
        }
        {tool.label}
      </button>
    }
  </div>
}

pub view Steps() {
  <div class="pair">
    <button disabled={not frames.can_undo} on.click={play.undo()}>
      <Icon name={icons.undo_2}/>"Undo"
    </button>
    <button disabled={not frames.can_redo} on.click={play.redo()}>
      <Icon name={icons.redo_2}/>"Redo"
    </button>
  </div>
}

pub view Waves() {
  <div class="pair">
    <button on.click={play.send_wave(:back)}><Icon name={icons.chevrons_up}/>"Flip all"</button>
    <button on.click={play.send_wave(:front)}>
      <Icon name={icons.chevrons_down}/>"Smooth all"
    </button>
  </div>
}

view CombIcon() {
  <svg
    viewBox="0 0 24 24"
    fill="none"
    stroke="currentColor"
    stroke-width="2"
    stroke-linecap="round"
    aria-hidden="true"
  >
    <path d="M2 18V9a3 3 0 0 1 3-3h14a3 3 0 0 1 3 3v9M2 10h20M6 10v8M10 10v8M14 10v8M18 10v8"/>
  </svg>
}

// The field has no `maxlength`, which counts most emoji twice and cuts them off without a word.
pub view MessageForm() {
  var draft = ""
  var messages_sewn = 0
  live message = Message.of(unicode.trim(@draft))

  // The field would give the message away, and so would its Undo and Redo if it were only emptied.
  // So a new one takes its place.
  fn submit() {
    workshop.sew_message(@message else return)
    @draft = ""
    @messages_sewn += 1
    if document.active_element?.id == "message" { Window.focus("message") }
  }

  <form class="message" on.submit={submit()}>
    <label for="message">"Hide a message on the backs"</label>
    <input
      id="message"
      key={@messages_sewn}
      value={edit @draft}
      aria-invalid={@message is none}
      placeholder="A few words, or an emoji"
      autocomplete="off"
    />
    <button class="primary" disabled={@message is none or @message == ""}>"Sew it"</button>
    if @message is none {
      <small class="danger" role="alert">
        "There's only room for {longest_message} characters."
      </small>
    }
    <button
      type="button"
      class="remove"
      disabled={not workshop.chosen.message_kind().can_be_removed}
      on.click={workshop.remove_message()}
    >
      <Icon name={icons.scissors}/>"Remove the message"
    </button>
  </form>
}

pub view Colorways() {
  <div class="colorways" role="group" aria-label="Colors">
    for colorway in Colorway.all {
      palette = colorway.palette(workshop.chosen.is_swapped)
      <button
        class="plain"
        aria-label={palette.label()}
        data-tip={palette.label()}
        aria-pressed={colorway == workshop.chosen.colorway}
        on.click={workshop.choose_colors(colorway)}
      >
        <Swatch palette={palette}/>
      </button>
    }
  </div>
}

pub view SwapSwitch() {
  <label class="swap">
    <input
      type="checkbox"
      role="switch"
      checked={workshop.chosen.is_swapped}
      on.change={workshop.set_swapped(checked)}
    />
    "Swap the colors"
  </label>
}

pub view CopyLink() {
  <button on.click={sharing.copy_link_for_a_friend()}>
    <Icon name={icons.link}/>"Copy a link for a friend"
  </button>
}

pub view CopyDrawing() {
  <button on.click={sharing.copy_link_with_drawing()}>
    <Icon name={icons.signature}/>"Copy a link with my drawing"
  </button>
}

pub view UncopiedLink() {
  address = sharing.uncopied else return

  <dialog.Dialog aria-label="A link with your drawing" on.close={sharing.put_link_away()}>
    <label>
      "This browser wouldn't copy the link, so please copy all of it from here."
      <textarea class="link-text" readonly value={address} on.focus={select_link()}></textarea>
    </label>
    <footer><button on.click={sharing.put_link_away()}>"Done"</button></footer>
  </dialog.Dialog>
}

// A part of the link would be no use, so all of it is selected.
fn select_link() {
  field = document.query_selector(".link-text")?.as<HTMLTextAreaElement>() else return
  field.select()
}

pub view SoundSwitch() {
  <button
    class="icon"
    aria-label="Sound"
    data-tip="Sound"
    aria-pressed={rustle.is_on}
    on.click={rustle.toggle()}
  >
    <Icon name={if rustle.is_on { icons.volume_2 } else { icons.volume_x }}/>
  </button>
}

// A sequin that's half of each color.
view Swatch(palette: Palette) {
  <svg viewBox="-10 -10 20 20" aria-hidden="true">
    <circle r="10" fill={palette.front.at(0.5).css()}/>
    <path d="M7.07 -7.07A10 10 0 0 1 -7.07 7.07z" fill={palette.back.at(0.5).css()}/>
    <circle cy="-6" r="1.3" fill="#1d141c"/>
  </svg>
}

pub view Counts() {
  palette = workshop.chosen.palette()
  tally = frames.tally

  <dl class="counts">
    <div><dt>{palette.front.name}</dt><dd>{tally.fronts.with_commas()}</dd></div>
    <div><dt>"on edge"</dt><dd>{tally.on_edge.with_commas()}</dd></div>
    <div><dt>{palette.back.name}</dt><dd>{tally.backs.with_commas()}</dd></div>
  </dl>
}
