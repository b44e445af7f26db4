// Why prices that suit every item and every role show that no draft is better.
part of keeping

spec fn Prices.are_in_range(self) -> Bool {
  -1 <= @of_staying_out <= 2 * spare_price
    and every price in @of_roles { 0 <= price <= @of_staying_out + 1 }
}

spec fn Prices.paid(self, holder: Size?, home: Size?) -> Int {
  role = holder else return @of_staying_out
  (@of_roles.get(role) else 0) - Int(home == role)
}

// No item would pay less in another role, or in none.
spec fn Prices.suit_items(
  self,
  matching: Matching,
  candidates: [List<Size>],
  homes: [Size?],
) -> Bool {
  @are_in_range()
    and @of_roles.size == candidates.size
    and matching.holders.size == homes.size
    and (every item, holder in matching.holders { @paid(holder, homes[item]) <= @of_staying_out })
    and every role, items in candidates {
      every item in items {
        item < homes.size
          and @paid(matching.holders[item], homes[item]) <= @paid(Size(role), homes[item])
      }
    }
}

// Each role costs at least as much as its last place, and no more than its next one.
spec fn Prices.suit_roles(self, matching: Matching, minimums: [Size], maximums: [Size]) -> Bool {
  matching.is_within(maximums)
    and minimums.size == maximums.size
    and @of_roles.size == maximums.size
    and every role, price in @of_roles {
      load = matching.loads[role]
      (if load > minimums[role] { price >= spare_price })
        and (if load < minimums[role] { price == 0 })
        and if load < maximums[role] { price <= spare_price }
    }
}

spec fn Prices.are_willing(
  self,
  willing: [List<Size>],
  matching: Matching,
  candidates: [List<Size>],
  homes: [Size?],
) -> Bool {
  willing.size == candidates.size
    and matching.holders.size == homes.size
    and every role, items in willing {
      (every item in items { item < homes.size and candidates[role].has(item) })
        and every item, holder in matching.holders {
          items.has(item)
            == (candidates[role].has(item)
              and @paid(Size(role), homes[item]) == @paid(holder, homes[item]))
        }
    }
}

spec fn Prices.are_limits(
  self,
  limits: [Size],
  matching: Matching,
  minimums: [Size],
  maximums: [Size],
) -> Bool {
  @suit_roles(matching, minimums, maximums)
    and limits.size == @of_roles.size
    and every role, price in @of_roles {
      limits[role]
        == if price == 0 {
          minimums[role]
        } else if price == spare_price {
          maximums[role]
        } else {
          matching.loads[role]
        }
    }
}

// An item only moves to a role in which it pays the same.
proof fn items_stay_content(
  prices: Prices,
  before: Matching,
  after: Matching,
  willing: [List<Size>],
  candidates: [List<Size>],
  homes: [Size?],
) {
  require prices.suit_items(before, candidates, homes)
    and prices.are_willing(willing, before, candidates, homes)
  require after.is_valid(willing) and after.grew_from(before)
  claim after.is_valid(candidates) and prices.suit_items(after, candidates, homes)
  claim prices.are_willing(willing, after, candidates, homes)
}

// Only the starved roles are at their ceilings, and they hold each item that's willing to join one.
// So every other price can rise.
spec fn Prices.are_stuck(
  self,
  is_starved: [Bool],
  matching: Matching,
  candidates: [List<Size>],
  homes: [Size?],
  ceilings: [Int],
) -> Bool {
  @suit_items(matching, candidates, homes)
    and ceilings.size == candidates.size
    and is_starved.size == candidates.size
    and (every role, price in @of_roles {
      price <= ceilings[role] <= 3 * spare_price and (is_starved[role] or price < ceilings[role])
    })
    and every role, items in candidates {
      every item in items {
        if is_starved[role]
            and @paid(Size(role), homes[item]) == @paid(matching.holders[item], homes[item]) {
          matching.holders[item] is some(holder) and is_starved.get(holder) == true
        }
      }
    }
}

spec fn Prices.are_rises(self, rises: [Int], is_starved: [Bool], ceilings: [Int]) -> Bool {
  rises.size == @of_roles.size
    and rises.size == is_starved.size
    and rises.size == ceilings.size
    and every role, rise in rises {
      Int(not is_starved[role]) <= rise <= ceilings[role] - @of_roles[role]
    }
}

// After these rises, none of the items would rather be in the role.
spec fn Prices.are_content(
  self,
  role: Size,
  items: [Size],
  rises: [Int],
  most: Int,
  matching: Matching,
  homes: [Size?],
) -> Bool {
  role < rises.size and matching.holders.size == homes.size and every item in items {
    item < homes.size
      and @paid(matching.holders[item], homes[item]) + rise_of(matching.holders[item], rises, most)
        <= @paid(role, homes[item]) + rises[role]
  }
}

spec fn rise_of(holder: Size?, rises: [Int], most: Int) -> Int {
  role = holder else return most
  rises.get(role) else 0
}

// Another draft makes no item pay less, and what the roles charge makes up for the rest.
proof fn nothing_is_cheaper(
  prices: Prices,
  matching: Matching,
  candidates: [List<Size>],
  minimums: [Size],
  maximums: [Size],
  homes: [Size?],
) {
  require matching.is_valid(candidates) and prices.suit_items(matching, candidates, homes)
  require prices.suit_roles(matching, minimums, maximums)
    and prices.of_staying_out == 2 * spare_price
  claim every other: List<Size?> {
    if is_draft(other, candidates, maximums, homes) {
      penalty(matching.holders, minimums, homes) <= penalty(other, minimums, homes)
    }
  } by {
    items_pay_no_less(prices, matching.holders, other, homes, homes.size)
    roles_charge_no_more(prices, matching, other, minimums, maximums, minimums.size)
  }
}

// What an item's role costs above a spare place, if it's one of the first few roles.
spec fn Prices.surcharge(self, holder: Size?, role_count: Int) -> Int {
  if holder is some(role) and role < role_count {
    (@of_roles.get(role) else 0) - spare_price
  } else {
    0
  }
}

spec fn Prices.surcharges(self, holders: [Size?], role_count: Int) -> Int {
  holders.sum(holder => @surcharge(holder, role_count))
}

// What the first few items pay, apart from an amount that's the same in any draft.
spec fn Prices.bill(self, holders: [Size?], homes: [Size?], size: Int) -> Int {
  require 0 <= size <= holders.size

  @surcharges(holders[..size], @of_roles.size)
    + spare_price * holders[..size].count(holder => holder is none)
    + range_list(0, size).count(item => is_away(item, holders, homes))
}

proof fn items_pay_no_less(
  prices: Prices,
  holders: [Size?],
  other: [Size?],
  homes: [Size?],
  size: Int,
) {
  decreases size
  require 0 <= size <= homes.size and holders.size == homes.size and other.size == homes.size
  require prices.of_staying_out == 2 * spare_price
  require every item, home in homes {
    prices.paid(holders[item], home) <= prices.paid(other[item], home)
      and (holders[item] is not some(role) or role < prices.of_roles.size)
      and (other[item] is not some(role) or role < prices.of_roles.size)
  }

  claim prices.bill(holders, homes, size) <= prices.bill(other, homes, size)

  if size == 0 { return }
  items_pay_no_less(prices, holders, other, homes, size - 1)
  one_more_item(prices, holders, homes, size - 1)
}

proof fn one_more_item(prices: Prices, holders: [Size?], homes: [Size?], item: Int) {
  require 0 <= item < homes.size and holders.size == homes.size
  require prices.of_staying_out == 2 * spare_price
  require holders[item] is not some(role) or role < prices.of_roles.size
  claim prices.bill(holders, homes, item + 1) - prices.bill(holders, homes, item)
    == prices.paid(holders[item], homes[item]) - spare_price + Int(homes[item] is not none)
}

proof fn roles_charge_no_more(
  prices: Prices,
  matching: Matching,
  other: [Size?],
  minimums: [Size],
  maximums: [Size],
  role_count: Int,
) {
  decreases role_count
  require prices.suit_roles(matching, minimums, maximums) and prices.are_in_range()
  require 0 <= role_count <= minimums.size
  require every role, load in matching.loads {
    load == held_by(matching.holders, role) and held_by(other, role) <= maximums[role]
  }

  claim prices.surcharges(other, role_count) - prices.surcharges(matching.holders, role_count)
    <= spare_price * (
      range_list(0, role_count).sum(role => lack_of(role, other, minimums))
        - range_list(0, role_count).sum(role => lack_of(role, matching.holders, minimums))
    )

  if role_count == 0 { return }
  last = role_count - 1
  roles_charge_no_more(prices, matching, other, minimums, maximums, last)
  one_more_role(prices, matching.holders, last)
  one_more_role(prices, other, last)
  place_is_fairly_priced(
    prices.of_roles[last],
    held_by(matching.holders, last),
    held_by(other, last),
    minimums[last],
  )
}

proof fn one_more_role(prices: Prices, holders: [Size?], role: Int) {
  require 0 <= role < prices.of_roles.size
  claim prices.surcharges(holders, role + 1)
    == prices.surcharges(holders, role)
      + (prices.of_roles[role] - spare_price) * held_by(holders, role)

  if not holders.is_empty() { one_more_role(prices, holders[..holders.size - 1], role) }
}

proof fn place_is_fairly_priced(price: Int, load: Int, other: Int, minimum: Int) {
  require price >= 0
    and (load <= minimum or price >= spare_price)
    and (load >= minimum or price == 0)
  require other <= load or price <= spare_price
  claim (price - spare_price) * other - (price - spare_price) * load
    <= spare_price * (max(minimum - other, 0) - max(minimum - load, 0))
}
