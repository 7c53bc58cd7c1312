// Which dialog is open, and the ways to open one.
import ../forms/clip_form { ClipForm }
import ../forms/product_form { ProductForm }
import ../forms/settings_form { SettingsForm }
import ../rules/show { Clip, Product }
import ../rules/span { Minute, Span }
import ../timeline/layout { Track }
import ./ids { new_id }
import ./plan
import ./rehearsal

pub type Subject =
  | new_clip(ClipForm)
  | clip(ClipForm)
  | new_product(ProductForm)
  | product(ProductForm)
  | settings(SettingsForm)
  | help

pub var subject: Subject? = none

pub fn close() { @subject = none }

pub fn edit_product(product: Product) { @subject = :product(product_form.filled(product)) }

pub fn add_product() { @subject = :new_product(product_form.blank(new_id())) }

pub fn edit_settings() { @subject = :settings(settings_form.filled(plan.show)) }

pub fn show_help() { @subject = :help }

pub fn edit_clip(clip: Clip) { @subject = :clip(clip_form.filled(plan.show, clip)) }

pub fn add_clip(track: Track, start: Minute) {
  span = Span { start, end: min(start + track.usual_length, plan.show.length) }
  product = if track is :coupon { none } else { rehearsal.hosts_product(start)?.id }
  @subject = :new_clip(clip_form.blank(plan.show, new_id(), track, span, product))
}
