// The dialog that adds or changes a product.
import widgets/toasts
import ../names
import ../rules/edits
import ../rules/show { Product, largest_order }
import ../state/editor
import ../state/ids { new_id }
import ../state/plan
import ./catch_up { catch_up }
import ./entries
import ./form_dialog { Field, FormDialog }

const pictures: List<Text> = [
  "📦", "🧴", "💄", "🎧", "📱", "⌚", "🎮", "☕", "🍳", "🍫", "🍵", "👟", "👗", "🧥", "👜", "💍",
  "🧸", "🕯️", "🪴", "📚",
]

pub view ProductDialog(existing: Product?) {
  var name = existing?.name else ""
  var emoji = existing?.emoji else pictures[0]
  var list_price = existing.map(product => "{product.list_price}") else ""
  var cost = existing.map(product => "{product.cost}") else ""
  var limit = "{existing?.limit else 1}"
  var problem: Text? = none
  var last_seen = copy existing

  task follow_other_tabs {
    restart on plan.show

    was = @last_seen else return
    now = plan.show.product(was.id) else return
    catch_up(edit @name, was.name, now.name)
    catch_up(edit @emoji, was.emoji, now.emoji)
    catch_up(edit @list_price, "{was.list_price}", "{now.list_price}")
    catch_up(edit @cost, "{was.cost}", "{now.cost}")
    catch_up(edit @limit, "{was.limit}", "{now.limit}")
    @last_seen = now
  }

  fn save() {
    {
      product = Product {
        id: existing?.id else new_id(),
        name: entries.name("Name", @name),
        emoji: @emoji,
        list_price: entries.price("List price", @list_price),
        cost: entries.price("Cost to you", @cost),
        limit: entries.whole_number("Limit per order", @limit, 1, largest_order),
      }

      plan.change(it => edits.put_product(edit it, product))
      editor.close()
    } catch refusal {
      @problem = refusal.reason
    }
  }

  fn remove() {
    product = existing else return
    plan.change_or_panic(it => edits.remove_product(edit it, product.id))
    editor.close()
    toasts.show(
      "Deleted {names.marked(product.name)} and its part of the timeline. Undo brings them back."
    )
  }

  <FormDialog
    title={if existing is none { "Add a product" } else { "Edit the product" }}
    problem={@problem}
    removal={if existing is none { none } else { "Delete" }}
    on.save={save()}
    on.remove={remove()}
  >
    <div class="full"><Field label="Name" text={edit @name}/></div>
    <Field label="List price" inputmode="decimal" text={edit @list_price}/>
    <Field label="Cost to you" inputmode="decimal" text={edit @cost}/>
    <Field
      label="Limit per order"
      hint="From 1 to {largest_order} items"
      inputmode="numeric"
      text={edit @limit}
    />
    <div class="full pictures" role="group" aria-label="Picture">
      for picture in pictures {
        <button
          type="button"
          class="ghost icon"
          aria-pressed={picture == @emoji}
          on.click={@emoji = picture}
        >
          {picture}
        </button>
      }
    </div>
  </FormDialog>
}
