// The show's name, time and currency, as their form holds them.
import ../rules/clock
import ../rules/edits { Refusal }
import ../rules/money { Currency }
import ../rules/show { Show, shortest_show }
import ../rules/span { longest_show }
import ./entries
import ./form { Form, catch_up }

pub data SettingsForm { title: Text, starts_at: Text, length: Text, currency: Currency }

pub fn filled(plan: Show) -> SettingsForm {
  SettingsForm {
    title: plan.title,
    starts_at: clock.format(plan.starts_at),
    length: "{plan.length}",
    currency: plan.currency,
  }
}

pub SettingsForm is Form {
  fn reopened(self, plan: Show) -> SettingsForm? { filled(plan) }

  fn follow(edit self, was: SettingsForm, now: SettingsForm) {
    catch_up(edit @title, was.title, now.title)
    catch_up(edit @starts_at, was.starts_at, now.starts_at)
    catch_up(edit @length, was.length, now.length)
    catch_up(edit @currency, was.currency, now.currency)
  }

  fn save_to(self, edit plan: Show) fails Refusal {
    plan = Show {
      ..plan,
      title: entries.name("Title", @title),
      starts_at: entries.time_of_day("Starts at", @starts_at),
      length: entries.whole_number("Length", @length, shortest_show, longest_show),
      currency: @currency,
    }
  }
}
