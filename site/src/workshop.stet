// Which cushion is on show. A sequin's colors never change, so a link or a new design means a new
// cushion. Either one ends every stroke at once, and the cushion is sewn at the next frame.
import widgets/toasts
import ./browsing
import ./cushion { Cushion, Report, Touch }
import ./design { Design, Message }
import ./drawing { Drawing }
import ./dyes { Colorway }
import ./lettering
import ./link { Link }
import ./play
import ./sequin { Colors }

// The design, and the drawing that came with it or that the frame loop has reported since.
pub var current = browsing.first_link()
pub live chosen = @current.design

// How the next cushion comes by its drawing.
type Handover =
  // A link's cushion owes nothing to the one before, even if its design is the same.
  | afresh
  // A new design keeps the steps and the drawing. So the old cushion gets the touches that were
  // still waiting, and the new one lies as they would have left it.
  | carried_over(last_touches: List<Touch>)

// This is none unless a new cushion is waiting for the next frame.
var handover: Handover? = none

pub fn open(link: Link) {
  @current = link
  _ = play.end_touches()
  @handover = :afresh
}

fn change_to(design: Design) {
  if design == @chosen { return }
  @current.design = design
  browsing.put_in_address(design)

  last_touches = play.end_touches()
  @handover = match @handover {
    none => :carried_over(last_touches)
    some(:carried_over(earlier)) => :carried_over(earlier + last_touches)
    some(:afresh) => :afresh
  }
}

pub fn choose_colors(colorway: Colorway) { change_to(Design { ..@chosen, colorway }) }

pub fn set_swapped(is_swapped: Bool) { change_to(Design { ..@chosen, is_swapped }) }

pub fn sew_message(message: Message) {
  change_to(Design { ..@chosen, message })
  play.show_message()
  toasts.show("Your message is sewn in. Stroke up to find it.", kind: :success)
}

pub fn remove_message() { change_to(Design { ..@chosen, message: "" }) }

pub fn keep(latest: Drawing) {
  if latest != @current.drawn { @current.drawn = latest }
}

// Call this at the first frame. The demonstration is a real stroke, so it would spoil a drawing or
// give a secret away. It's only for the link that the page was loaded with.
pub fn offer_demonstration() {
  if @current.drawn != drawing.smooth() or @chosen.message_kind().is_secret { return }
  if @handover != :afresh { play.demonstrate() }
}

// The cushion on show, which the frame loop holds, and the design that it was sewn from.
pub type Workpiece { design: Design, pub readonly cushion: Cushion, links_opened: ProofOnly<Count> }
  claim every method { @carries_on_from(old self) }

// Only proofs count the links, to tell a link's cushion from the one before.
spec data Count { value: Int }

// The cushion on show is only ever exchanged for one of another design, or for a link's.
pub spec fn Workpiece.carries_on_from(self, earlier: Workpiece) -> Bool {
  if @design == earlier.design and @links_opened == earlier.links_opened {
    @cushion.follows_from(earlier.cushion)
  }
}

pub fn first_workpiece() -> Workpiece {
  Workpiece {
    design: @chosen,
    cushion: cushion.sew(colors_of(@chosen), @current.drawn),
    links_opened: proof_only(Count { value: 0 }),
  }
}

// Sews the cushion that's waiting, if there is one. Returns whether that may have changed anything.
pub fn catch_up(edit piece: Workpiece) -> Bool {
  waiting = @handover else return false
  @handover = none
  piece.hand_over(waiting, @current)
}

fn Workpiece.hand_over(edit self, handover: Handover, next: Link) -> Bool {
  claim if handover is not :afresh { @links_opened == old @links_opened }

  match handover {
    :afresh => {
      @cushion = cushion.sew(colors_of(next.design), next.drawn)
      @links_opened = proof_only(Count { value: @links_opened.value + 1 })
    }
    :carried_over(last_touches) => {
      // Two swaps before one frame leave the design as it was, and so the cushion too.
      is_new = next.design != @design
      if not is_new and last_touches.is_empty() { return false }
      _ = @advance(last_touches, 0.0)
      if is_new {
        @cushion = cushion.sew_again(@cushion, colors_of(next.design))
      }
    }
  }

  @design = next.design
  true
}

pub fn Workpiece.advance(edit self, touches: [Touch], seconds: F64) -> Report {
  cushion.advance(edit @cushion, touches, seconds)
}

fn colors_of(design: Design) -> List<Colors> {
  palette = design.palette()
  dyes.dye(palette, lettering.stencil(design.message, palette.lettering))
}
