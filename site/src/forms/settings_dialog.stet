// The dialog for the show's name, time and currency.
import ../rules/clock
import ../rules/edits { Refusal }
import ../rules/money { Currency }
import ../rules/show { Show, shortest_show }
import ../rules/span { longest_show }
import ../state/editor
import ../state/notation
import ../state/plan
import ./catch_up { catch_up }
import ./entries
import ./form_dialog { Field, FormDialog }

pub view SettingsDialog() {
  var title = plan.show.title
  var starts_at = notation.time(0)
  var length = "{plan.show.length}"
  var currency = plan.show.currency
  var problem: Text? = none
  var last_seen = plan.show

  task follow_other_tabs {
    restart on plan.show

    (was, now) = (@last_seen, plan.show)
    catch_up(edit @title, was.title, now.title)
    catch_up(edit @starts_at, clock.format(was.starts_at), clock.format(now.starts_at))
    catch_up(edit @length, "{was.length}", "{now.length}")
    catch_up(edit @currency, was.currency, now.currency)
    @last_seen = now
  }

  fn save() {
    {
      next = Show {
        ..plan.show,
        title: entries.name("Title", @title),
        starts_at: clock.parse(@starts_at)
          else fail Refusal { reason: "“Starts at” needs a time such as 20:00." },
        length: entries.whole_number("Length", @length, shortest_show, longest_show),
        currency: @currency,
      }

      plan.change(it => it = copy next)
      editor.close()
    } catch refusal {
      @problem = refusal.reason
    }
  }

  <FormDialog title="Show settings" problem={@problem} on.save={save()}>
    <div class="full"><Field label="Title" text={edit @title}/></div>
    <Field label="Starts at" hint="The whole timeline moves with it" text={edit @starts_at}/>
    <Field label="Length" hint="In minutes" inputmode="numeric" text={edit @length}/>
    <label>
      "Currency"
      <select aria-label="Currency" value={edit @currency}>
        for choice in Currency.all key choice {
          <option value={choice.name}>"{choice.symbol} {choice.label}"</option>
        }
      </select>
      <small>"This changes only the symbol"</small>
    </label>
  </FormDialog>
}
