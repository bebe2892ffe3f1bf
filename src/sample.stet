// A made-up circus company, for a first performance.
import random

pub const star = "Madame Zero"

const header =
  "performer,troupe,somersaults,custard pies,plates spun,anvils lifted,hours silent,torches eaten\n"

// Each troupe excels in one column, in the order of the header, and dabbles in the rest.
table Troupe  | size: Int | families: Str                      | excellence: F64 {
  acrobats    | 130       | "Volante Flipps Zampa Lark Somers" | 9.5
  clowns      | 75        | "Noodle Honk Bumble Pratfall"      | 12.5
  jugglers    | 120       | "Dropwell Cascade Skittle Lobb"    | 9.0
  giants      | 110       | "Anvil Boulder Stilton Ox"         | 11.0
  mimes       | 105       | "Hush Sotto Tacet Mum"             | 9.5
  fire_eaters | 110       | "Cinder Scorch Ember Wick"         | 10.0
  stagehands  | 60        | "Tentpeg Sawdust"                  | 0.0
}

// A standard deviation within one troupe, for each column.
const spreads = [12.0, 18.0, 8.0, 6.0, 10.0, 6.0]

const first_names = """
  Ada Bruno Cleo Dario Edie Felix Gigi Hugo Ines Jasper Kiki Lazlo Mabel Nico Olga Percy Queenie
  Rollo Suki Tito Uma Vito Wanda Xavier Yola Ziggy Bo Coco Dot Enzo
  """

// The last two have no usable numbers, so that the small print has something to admit.
const guests = """
  {star},management,48,72,32,24,40,24
  Pip Tuppence,acrobats,176,64,30,21,44,22
  Pop Tuppence,acrobats,176,65,30,21,44,22
  Baron von Splat,clowns,42,488,36,22,31,26
  The Invisible Man,mimes,3,0,2,1,,0
  Houdini's Cousin,escapologists,31,8,escaped,14,40,2

  """

fn performer(edit rng: random.Rng, troupe: Troupe, name: Str) -> Text {
  var line = "{name},{troupe.name}"
  for column, spread in spreads {
    scatter = rng.normal()
    level = if column == Int(troupe) {
      4 + troupe.excellence + 4.5 * (rng.float() - 0.5)
    } else {
      4 + 0.55 * scatter
    }

    line.add(",{(spread * level).round()}")
  }

  line + "\n"
}

pub fn table_text() -> Text {
  var rng = random.new(1871), text = "{header}{guests}"
  givens = first_names.words().list()
  for troupe in Troupe.all {
    families = troupe.families.words().list()
    for member in 0..troupe.size {
      name = "{givens[member % givens.size]} {families[member / givens.size]}"
      text.add(performer(edit rng, troupe, name))
    }
  }

  text
}
