// The dialog for the show's name, time and currency.
import ../rules/money { Currency }
import ./form_dialog { Field, FormDialog }
import ./settings_form { SettingsForm }

pub view SettingsDialog(initial: SettingsForm) {
  var entered = copy initial

  <FormDialog title="Show settings" entered={edit @entered}>
    <div class="full"><Field label="Title" text={edit @entered.title}/></div>
    <Field
      label="Starts at"
      hint="The whole timeline moves with it"
      text={edit @entered.starts_at}
    />
    <Field label="Length" hint="In minutes" inputmode="numeric" text={edit @entered.length}/>
    <label>
      "Currency"
      <select aria-label="Currency" value={edit @entered.currency}>
        for choice in Currency.all key choice {
          <option value={choice.name}>"{choice.symbol} {choice.label}"</option>
        }
      </select>
      <small>"This changes only the symbol"</small>
    </label>
  </FormDialog>
}
