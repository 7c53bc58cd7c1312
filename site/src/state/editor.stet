// Which dialog is open, and the ways to open one.
import ../forms/clip_form { ClipForm }
import ../rules/show { Clip, Product }
import ../rules/span { Minute, Span }
import ../timeline/layout { Track }
import ./ids { new_id }
import ./plan
import ./rehearsal

pub type Subject = new_clip(ClipForm) | clip(ClipForm) | product(Product?) | settings | help

pub var subject: Subject? = none

pub fn close() { @subject = none }

// With none, this adds a product.
pub fn edit_product(product: Product?) { @subject = :product(product) }

pub fn edit_settings() { @subject = :settings }

pub fn show_help() { @subject = :help }

pub fn edit_clip(clip: Clip) { @subject = :clip(clip_form.filled(plan.show, clip)) }

pub fn add_clip(track: Track, start: Minute) {
  span = Span { start, end: min(start + track.usual_length, plan.show.length) }
  product = if track is :coupon { none } else { rehearsal.hosts_product(start)?.id }
  @subject = :new_clip(clip_form.blank(plan.show, new_id(), track, span, product))
}
