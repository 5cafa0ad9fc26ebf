// Made-up statements from a wholesaler to the cafés and shops that it supplies.
import random { Rng }
import ../rules/money { Money }
import ../rules/statement { Customer, Row, Statement }

// There are samples of every length from no rows up to this.
pub const longest = 180

// With one of each length, the cost of a line would be mostly chance.
pub const per_length = 20
pub const sample_count = (longest + 1) * per_length

// The samples of each length are numbered from 1.
pub data Sample { rows: Int, number: Int = 1 }

// A list that has something for every sample is in order of length, and then of number.
pub fn Sample.position(self) -> Int { @rows * per_length + @number - 1 }

pub fn sample_at(position: Size) -> Sample {
  claim result.position() == position and 1 <= result.number <= per_length

  Sample { rows: position / per_length, number: position % per_length + 1 }
}

data Department { name: Text, goods: List<Text> }

// A few of the goods have long names, so that some rows wrap.
const departments: List<Department> = [
  Department {
    name: "Bakery",
    goods: [
      "Sourdough loaves",
      "Butter croissants",
      "Seeded rye",
      "Brioche buns",
      "Crumpets",
      "Cardamom knots, frozen, to bake on the day",
    ],
  },
  Department {
    name: "Dairy and eggs",
    goods: [
      "Whole milk, 12 x 2 l",
      "Free-range eggs",
      "Clotted cream",
      "Salted butter",
      "Mature Cheddar",
      "Greek yoghurt",
    ],
  },
  Department {
    name: "Fruit and vegetables",
    goods: [
      "Unwaxed lemons",
      "Bramley apples",
      "Vine tomatoes",
      "Wild rocket",
      "Avocados",
      "Forced Yorkshire rhubarb, first of the season",
    ],
  },
  Department {
    name: "Coffee and tea",
    goods: [
      "House espresso, 6 kg",
      "Earl Grey, loose",
      "Decaf beans",
      "Drinking chocolate",
      "Chai syrup",
    ],
  },
  Department {
    name: "Larder",
    goods: [
      "Strong white flour",
      "Caster sugar",
      "Olive oil, 5 l",
      "Rolled oats",
      "Sea salt",
      "Seville orange marmalade in catering tubs",
    ],
  },
  Department {
    name: "Packaging",
    goods: ["Paper cups, 8 oz", "Cake boxes", "Napkins", "Till rolls", "Greaseproof sheets"],
  },
]

const names = [
  "Blue Heron", "Copper Kettle", "Juniper", "Old Mill", "Larkspur", "Tin Roof", "Marigold",
  "Lantern", "Okafor's", "Two Magpies", "Harbour", "Nakamura's", "Bramble",
]

const trades = ["Café", "Deli", "Tea Rooms", "Kitchen", "Bistro", "Bakehouse", "Canteen"]
const streets = ["Market Place", "Bridge Street", "Quay Road", "Chapel Lane", "Castle Hill"]
const towns = ["Aldermere AM4 2QT", "Brackwell BW1 7LD", "Dunhaven DH9 3PE", "Westerby WB2 8RN"]

// The samples that have this number, from the shortest to the longest.
pub fn make_samples(number: Int) -> List<Statement> {
  claim result.size == longest + 1
  claim every rows, it in result {
    Sample { rows, number }.statement() returns _ and it == Sample { rows, number }.statement()
  }

  List.filled_by(longest + 1, rows => Sample { rows, number }.statement())
}

// A sample's statement is the same each time.
pub fn Sample.statement(self) -> Statement {
  var rng = random.stream(@number, @rows)
  opening = Money.units(rng.below(2_000 * @rows + 30_000))
  Statement {
    customer: make_customer(edit rng, @rows),
    opening,
    rows: make_rows(edit rng, @rows),
    is_overdue: rng.chance(0.1),
  }
}

fn make_customer(edit rng: Rng, length: Int) -> Customer {
  Customer {
    name: "{pick(edit rng, names)} {pick(edit rng, trades)}",
    street: "{1 + rng.below(90)} {pick(edit rng, streets)}",
    town: pick(edit rng, towns),
    account: "HF-{10 + rng.below(90)}{length.zero_pad(3)}",
  }
}

// A longer statement draws on more departments. Its rows are in order of department, then of date.
fn make_rows(edit rng: Rng, length: Size) -> List<Row> {
  used = rng.sample(departments, min(departments.size, 2 + length / 15))
  orders = List.filled_by(length, _ => (rng.below(used.size), 1 + rng.below(31)))
  orders.sorted().map(((department, day)) => make_row(edit rng, used[department], day))
}

fn make_row(edit rng: Rng, department: Department, day: Int) -> Row {
  goods = department.goods[rng.below(department.goods.size)]
  price = Money.units(350 + rng.below(9_000))
  is_return = rng.chance(0.04)
  Row {
    group: department.name,
    date: "{day.zero_pad(2)} Mar",
    reference: "{if is_return { "C" } else { "D" }}{4_000 + day * 100 + rng.below(100)}",
    description: if is_return { "Return: {goods}" } else { goods },
    amount: if is_return { -price } else { price },
  }
}

fn pick(edit rng: Rng, choices: [Str]) -> Text { choices[rng.below(choices.size)] }
