// Everything about a study that's left to chance. Samples and judges are only numbers here.

import json

import ./alphabet { Alphabet }
import ./balance { are_triangles_within, draw_balanced_orders, is_even_triangle_test, is_within }
import ./codes { are_all_apart, are_all_upright, are_apart, draw_codes, must_be_upright }
import ./dice { Dice, is_shuffle }
import ./edition { Edition }
import ./order { draw_order, serves_all }
import ./plan { Shape }

pub type Layout {
  pub readonly sample_count: Size,
  pub readonly sheet_size: Size,
  codes: List<Text>,                     // The first judge's codes, then the second's, and so on.
  owners: Map<Text, Size>,               // The judge who has each code.
  pub readonly orders: List<List<Int>>,  // For each judge, the sample under each of their codes.
  pub readonly groups: List<Int>,        // Each sample's anonymous group.
  cups: List<Int>,                       // The cup for each of the codes, counting from 0.
}
  claim @codes.size == @orders.size * @sheet_size and are_all_apart(@codes)
  claim every order in @orders {
    order.size == @sheet_size and serves_all(order, @sample_count)
  }

  claim @sheet_size >= 1 and every at, code in @codes { @owners.get(code) == at / @sheet_size }
  claim every code, _ in @owners { @codes.has(code) }
  claim is_shuffle(@groups, @sample_count) and is_shuffle(@cups, @codes.size)

pub fn Layout.draw(shape: Shape, random: [u8]) -> Layout {
  require shape.sample_count >= 1
  claim result.sample_count == shape.sample_count and result.orders.size == shape.judge_count
  claim result.sheet_size == shape.sample_count + shape.repeats
  claim result.codes
    == codes_for(shape.alphabet, shape.code_length, result.codes.size, shape.edition, random)
  claim result.orders == orders_for(
    shape.sample_count, shape.repeats, shape.judge_count, shape.balanced, shape.edition, random,
  )
  claim result.cups == cups_for(result.codes.size, random)
  claim if must_be_upright(shape.alphabet, shape.edition) { result.is_upright() }
  claim if shape.balanced {
    is_within(1, result.orders, result.sample_count, result.sheet_size)
  }

  sheet_size = shape.sample_count + shape.repeats
  codes = codes_for(
    shape.alphabet,
    shape.code_length,
    shape.judge_count * sheet_size,
    shape.edition,
    random,
  )
  orders = orders_for(
    shape.sample_count, shape.repeats, shape.judge_count, shape.balanced, shape.edition, random,
  )

  var owners = Map<Text, Size>()
  for at, code in codes { owners[code] = at / sheet_size }

  var group_dice = Dice(random, "groups")
  groups = group_dice.permutation(shape.sample_count)
  cups = cups_for(codes.size, random)

  Layout { sample_count: shape.sample_count, sheet_size, codes, owners, orders, groups, cups }
}

// The codes have dice of their own, and aren't told what's served under them.
fn codes_for(
  alphabet: Alphabet,
  length: Size,
  count: Size,
  edition: Edition,
  random: [u8],
) -> List<Text> {
  claim result.size == count and are_all_apart(result)
  claim if must_be_upright(alphabet, edition) { are_all_upright(result) }

  var dice = Dice(random, "codes")
  draw_codes(alphabet, length, count, edit dice, edition)
}

fn cups_for(count: Size, random: [u8]) -> List<Int> {
  var dice = Dice(random, "cups")
  dice.permutation(count)
}

// Nor are the orders told the codes.
fn orders_for(
  sample_count: Size,
  repeats: Size,
  judge_count: Size,
  balanced: Bool,
  edition: Edition,
  random: [u8],
) -> List<List<Int>> {
  claim result.size == judge_count
  claim every order in result {
    order.size == sample_count + repeats and serves_all(order, sample_count)
  }

  claim if balanced { is_within(1, result, sample_count, sample_count + repeats) }
  claim if balanced and is_even_triangle_test(sample_count, repeats, edition) {
    are_triangles_within(1, result)
  }

  var dice = Dice(random, "orders")
  if balanced {
    return draw_balanced_orders(sample_count, repeats, judge_count, edit dice, edition)
  }

  var orders = List<List<Int>>()
  for _ in 0..judge_count { orders.push(draw_order(sample_count, repeats, edit dice)) }
  orders
}

pub fn Layout.codes_of(self, judge: Size) -> [Text] {
  require judge < @orders.size
  claim result.size == @sheet_size

  @codes[judge * @sheet_size..(judge + 1) * @sheet_size]
}

pub fn Layout.cup_number(self, judge: Size, position: Size) -> Int {
  require judge < @orders.size and position < @sheet_size
  claim result == @cup_numbers()[judge * @sheet_size + position]
  claim @code_on(result) == @codes_of(judge)[position]

  @cups[judge * @sheet_size + position] + 1
}

pub fn Layout.owner_of(self, code: Str) -> Size? {
  claim if result is some(judge) { judge < @orders.size }
  claim every judge in 0..@orders.size { (result == judge) == @codes_of(judge).has(code) }

  @owners.get(code)
}

// Two layouts are the same if these are. Saved studies hold their hash, so they mustn't change.
pub fn Layout.bytes(self) -> List<u8> {
  concat([json.encode(@codes), json.encode(@orders), json.encode(@groups), json.encode(@cups)])
}

pub proof fn servings_are_apart(layout: Layout, a: Size, i: Size, b: Size, j: Size) {
  require a < layout.orders.size and b < layout.orders.size
  require i < layout.sheet_size and j < layout.sheet_size and (a != b or i != j)
  claim are_apart(utf8_chars(layout.codes_of(a)[i]), utf8_chars(layout.codes_of(b)[j]))
}

pub spec fn Layout.is_upright(self) -> Bool { are_all_upright(@codes) }

pub spec fn Layout.sample_under(self, code: Str) -> Int? {
  at = try @codes.find(code)
  order = try @orders.get(at / @sheet_size)
  order.get(at % @sheet_size)
}

pub proof fn sample_under_code(layout: Layout, judge: Size, position: Size) {
  require judge < layout.orders.size and position < layout.sheet_size
  claim layout.sample_under(layout.codes_of(judge)[position]) == layout.orders[judge][position]
}

// The cups in the order of the codes, counting from 1.
pub spec fn Layout.cup_numbers(self) -> [Int] {
  claim is_permutation(result, range_list(1, @orders.size * @sheet_size + 1))

  proof permutation_map(@cups, range_list(0, @codes.size), cup => cup + 1)
  prove range_list(0, @codes.size).map(cup => cup + 1) == range_list(1, @codes.size + 1)

  @cups.map(cup => cup + 1)
}

pub spec fn Layout.code_on(self, cup: Int) -> Text? { @codes.get(try @cups.find(cup - 1)) }

// Both have the same codes on the same sheets and cups, whatever is under them.
pub spec fn Layout.has_labels_of(self, other: Layout) -> Bool {
  @sheet_size == other.sheet_size and @codes == other.codes and @cups == other.cups
}
