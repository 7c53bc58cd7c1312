// The tabs under the timeline.
import widgets/tabs
import ./coupon_rules { CouponRules }
import ./findings { Findings }
import ./products { Products }

table Tab      | label: Str {
  findings     | "Findings"
  products     | "Products"
  coupon_rules | "Coupon rules"
}

pub view Desk() {
  var tab = Tab.findings

  <tabs.Tabs
    id="desk"
    aria-label="Details"
    items={Tab.all}
    selected={@tab}
    on.select={@tab = value}
  >
    view label(item) { {item.label} }
  </tabs.Tabs>
  <tabs.Panel id="desk">
    match @tab {
      :findings => <Findings/>
      :products => <Products/>
      :coupon_rules => <CouponRules/>
    }
  </tabs.Panel>
}
