// A product as its form holds it.
import ../rules/edits { Refusal }
import ../rules/show { Product, Show, largest_order }
import ./entries
import ./form { Form, catch_up }

pub const pictures: List<Text> = [
  "📦", "🧴", "💄", "🎧", "📱", "⌚", "🎮", "☕", "🍳", "🍫", "🍵", "👟", "👗", "🧥", "👜", "💍",
  "🧸", "🕯️", "🪴", "📚",
]

pub data ProductForm { id: Int, name: Text, emoji: Text, list_price: Text, cost: Text, limit: Text }

pub fn blank(id: Int) -> ProductForm {
  ProductForm { id, name: "", emoji: pictures[0], list_price: "", cost: "", limit: "1" }
}

pub fn filled(product: Product) -> ProductForm {
  ProductForm {
    id: product.id,
    name: product.name,
    emoji: product.emoji,
    list_price: "{product.list_price}",
    cost: "{product.cost}",
    limit: "{product.limit}",
  }
}

pub ProductForm is Form {
  fn reopened(self, plan: Show) -> ProductForm? { filled(try plan.product(@id)) }

  fn follow(edit self, was: ProductForm, now: ProductForm) {
    catch_up(edit @name, was.name, now.name)
    catch_up(edit @emoji, was.emoji, now.emoji)
    catch_up(edit @list_price, was.list_price, now.list_price)
    catch_up(edit @cost, was.cost, now.cost)
    catch_up(edit @limit, was.limit, now.limit)
  }

  fn save_to(self, edit plan: Show) fails Refusal {
    product = Product {
      id: @id,
      name: entries.name("Name", @name),
      emoji: @emoji,
      list_price: entries.price("List price", @list_price),
      cost: entries.price("Cost to you", @cost),
      limit: entries.whole_number("Limit per order", @limit, 1, largest_order),
    }

    edits.put_product(edit plan, product)
  }
}
