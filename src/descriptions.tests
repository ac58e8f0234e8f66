// The arms that the tests share. A test that needs a variant of one names just what it changes.
import ./arm { Arm }

// A description's table, with each field's value as it's written in the JSON.
pub data Description { rows: List<Map<Text, Text>> }

const planar_json: Str = embed "../examples/planar.json"
const elbow_json: Str = embed "../examples/elbow.json"
const ur5_json: Str = embed "../examples/ur5.json"

pub const planar = Description(planar_json)
pub const elbow = Description(elbow_json)
pub const ur5 = Description(ur5_json)

// Three joints in one plane, so its determinant has no sign unless turning counts.
pub const flat = elbow.with_joint(1, "twist: 0")

// It has no reach.
pub const point = planar.with_joint(1, "length: 0").with_joint(2, "length: 0")

// A PUMA 560, whose wrist's three axes meet at one point.
pub const puma = Description(`
  {"joints": [
    {"length": 0, "offset": 0.6718, "twist": 90, "min": -160, "max": 160},
    {"length": 0.4318, "min": -110, "max": 110},
    {"length": 0.0203, "offset": 0.15005, "twist": -90, "min": -135, "max": 135},
    {"length": 0, "offset": 0.4318, "twist": 90, "min": -266, "max": 266},
    {"length": 0, "twist": -90, "min": -100, "max": 100},
    {"length": 0, "offset": 0.056, "min": -266, "max": 266}
  ]}
  `)

// This doesn't use the program's reader, so a test can also describe an arm that's refused.
pub fn Description.new(json: Str) -> Description {
  var rows = List<Map<Text, Text>>()
  for row in json.split('{').list()[2..] {
    rows.push(Map.of_pairs(read_fields(row.cut('}').0.replace(`"`, ""))))
  }

  Description { rows }
}

fn read_fields(text: Str) -> List<(Text, Text)> {
  text.split(',').map(field => {
    (name, value) = field.cut(':')
    (Text(name.trim()), Text((value else panic("a field has a colon")).trim()))
  })
}

// Sets some of a joint's fields, as in `with_joint(3, "min: 40, max: 100")`. Joints are counted
// from 1, as in the options and the report.
pub fn Description.with_joint(self, number: Int, fields: Str) -> Description {
  var rows = copy @rows
  for (name, value) in read_fields(fields) { rows[number - 1][name] = value }
  Description { rows }
}

pub fn Description.without_joint(self, number: Int) -> Description {
  Description { rows: @rows[..number - 1] + @rows[number..] }
}

type Meters = Decimal(6)

pub fn Description.in_millimeters(self) -> Description {
  var rows = copy @rows
  for edit row in rows {
    for name in ["length", "offset"] {
      edit value = row.get(name) else continue
      value = ((Meters.read(value) else panic("it has few places")) * 1000).text()
    }
  }

  Description { rows }
}

pub fn Description.json(self) -> Text {
  joints = @rows.map(row => "\{" + row.map((name, value) => "\"{name}\": {value}").join(", ") + "}")
  `{"joints": [` + joints.join(", ") + "]}\n"
}

pub fn Description.arm(self) -> Arm { arm.parse(@json()) }

test "a variant of an arm differs in just the fields that are named" {
  expect planar.with_joint(2, "max: 5, twist: 1e-06").without_joint(1).json()
    == `{"joints": [{"length": 0.3, "min": -150, "max": 5, "twist": 1e-06}]}` + "\n"
}
