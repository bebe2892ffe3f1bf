// A made-up circus company, for a first performance.
import random

pub const star = "Madame Zero"

const header = "performer,troupe,height in cm,daring,decibels,sequins,custard pies\n"

// A troupe's members scatter around its typical performer, in the order of the header's columns.
table Troupe  | size: Int | families: Str                        | typical: [F64; 5] {
  acrobats    | 150       | "Volante Flipps Zampa Lark Somers"   | [160.0, 84.0, 52.0, 700.0, 12.0]
  clowns      | 130       | "Noodle Honk Bumble Pratfall Wobble" | [166.0, 34.0, 92.0, 380.0, 58.0]
  jugglers    | 120       | "Dropwell Cascade Skittle Lobb"      | [175.0, 48.0, 60.0, 430.0, 20.0]
  giants      | 80        | "Anvil Boulder Stilton"              | [222.0, 56.0, 84.0, 150.0, 14.0]
  mimes       | 70        | "Hush Sotto Tacet"                   | [170.0, 20.0, 16.0, 110.0, 30.0]
  fire_eaters | 60        | "Cinder Scorch"                      | [186.0, 90.0, 98.0, 900.0, 34.0]
}

const spreads = [4.5, 5.0, 5.0, 50.0, 2.5]

const first_names = """
  Ada Bruno Cleo Dario Edie Felix Gigi Hugo Ines Jasper Kiki Lazlo Mabel Nico Olga Percy Queenie
  Rollo Suki Tito Uma Vito Wanda Xavier Yola Ziggy Bo Coco Dot Enzo
  """

// The last two have no usable numbers, so that the small print has something to admit.
const guests = """
  {star},management,176,50,61,440,21
  Pip Tuppence,acrobats,151.2,91,48,790,9
  Pop Tuppence,acrobats,151.4,91,48,792,9
  Baron von Splat,clowns,171,41,96,420,108
  The Invisible Man,mimes,,12,0,0,3
  Houdini's Cousin,escapologists,172,99,escaped,310,0

  """

fn performer(edit rng: random.Rng, troupe: Troupe, name: Str) -> Text {
  // Talent moves every column at once, which draws a troupe out into a plume.
  talent = rng.normal()
  var line = "{name},{troupe.name}"
  for column, spread in spreads {
    value = troupe.typical[column] + spread * (0.8 * rng.normal() + 0.8 * talent)
    line.add(",{value.abs().round_to(if column == 0 { 1 } else { 0 })}")
  }

  line + "\n"
}

pub fn table_text() -> Text {
  var rng = random.new(1871), text = "{header}{guests}"
  givens = first_names.words().list()
  for troupe in Troupe.all {
    families = troupe.families.words().list()
    for member in 0..troupe.size {
      name = "{givens[member % givens.size]} {families[member / givens.size]}"
      text.add(performer(edit rng, troupe, name))
    }
  }

  text
}
