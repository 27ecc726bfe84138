// The controls beside the cushion.
import icons { Icon }
import unicode
import ./design { Message, longest_message }
import ./frames
import ./hand { Tool }
import ./play
import ./workshop

pub view Tools() {
  <div class="tools" role="group" aria-label="Stroke with">
    for tool in Tool.all {
      <button aria-pressed={tool == play.tool} on.click={play.choose_tool(tool)}>
        match tool {
          :finger => <Icon name={icons.pointer}/>
          :comb => <CombIcon/>
          :palm => <Icon name={icons.hand}/>
        }
        {tool.label}
      </button>
    }
  </div>
}

pub view Sweeps() {
  <div class="sweeps">
    <button on.click={play.sweep(:back)}><Icon name={icons.chevrons_up}/>"Flip all"</button>
    <button on.click={play.sweep(:front)}><Icon name={icons.chevrons_down}/>"Smooth all"</button>
  </div>
}

view CombIcon() {
  <svg
    viewBox="0 0 24 24"
    fill="none"
    stroke="currentColor"
    stroke-width="2"
    stroke-linecap="round"
    aria-hidden="true"
  >
    <path d="M2 18V9a3 3 0 0 1 3-3h14a3 3 0 0 1 3 3v9M2 10h20M6 10v8M10 10v8M14 10v8M18 10v8"/>
  </svg>
}

pub view MessageForm() {
  var draft = ""
  live message = Message.of(unicode.trim(@draft))

  // The field is emptied, or it would give the message away.
  fn hide() {
    workshop.hide(@message else return)
    @draft = ""
  }

  <form class="message" on.submit={hide()}>
    <label for="message">"Hide a message on the backs"</label>
    <input
      id="message"
      value={edit @draft}
      maxlength={longest_message}
      placeholder="A few words, or an emoji"
      autocomplete="off"
    />
    <button class="primary" disabled={@message is none or @message == ""}>"Sew it"</button>
  </form>
}

pub view Counts() {
  tally = frames.tally

  <dl class="counts">
    <div><dt>"green"</dt><dd>{tally.fronts.with_commas()}</dd></div>
    <div><dt>"on edge"</dt><dd>{tally.on_edge.with_commas()}</dd></div>
    <div><dt>"red"</dt><dd>{tally.backs.with_commas()}</dd></div>
  </dl>
}
