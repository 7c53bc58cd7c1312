// The dialog that adds or changes a product.
import widgets/toasts
import ../names
import ../rules/edits
import ../rules/show { largest_order }
import ../state/editor
import ../state/plan
import ./form_dialog { Field, FormDialog }
import ./product_form { ProductForm, pictures }

pub view ProductDialog(initial: ProductForm, is_new: Bool) {
  var entered = copy initial

  fn remove() {
    plan.change_or_panic(it => edits.remove_product(edit it, initial.id))
    editor.close()
    toasts.show(
      "Deleted {names.marked(initial.name)} and its part of the timeline. Undo brings them back."
    )
  }

  <FormDialog
    title={if is_new { "Add a product" } else { "Edit the product" }}
    entered={edit @entered}
    removal={if is_new { none } else { "Delete" }}
    on.remove={remove()}
  >
    <div class="full"><Field label="Name" text={edit @entered.name}/></div>
    <Field label="List price" inputmode="decimal" text={edit @entered.list_price}/>
    <Field label="Cost to you" inputmode="decimal" text={edit @entered.cost}/>
    <Field
      label="Limit per order"
      hint="From 1 to {largest_order} items"
      inputmode="numeric"
      text={edit @entered.limit}
    />
    <div class="full pictures" role="group" aria-label="Picture">
      for picture in pictures {
        <button
          type="button"
          class="ghost icon"
          aria-pressed={picture == @entered.emoji}
          on.click={@entered.emoji = picture}
        >
          {picture}
        </button>
      }
    </div>
  </FormDialog>
}
