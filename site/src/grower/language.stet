// The few words on a grower's slip, in four languages.
import json { Json }
import ../rules/money { Currency, Money }
import ../rules/price { Stage, Terms, Unit }
import ../words

// Each case's name is its language tag.
pub table Language | label: Str {
  en               | "English"
  es               | "Español"
  pt               | "Português"
  fr               | "Français"
}

pub Language is Json

pub type Phrase =
  | our_offer
  | to_be_agreed
  | your_price
  | per
  | pound
  | pounds
  | sack
  | sacks
  | quintals
  | quantity
  | total
  | earlier_offer
  | coffee(Stage)

// Each row is in the order of the languages above.
table translations(phrase: Phrase) -> [Str; 4] {
  :our_offer          => ["Our offer", "Nuestra oferta", "Nossa oferta", "Notre offre"]
  :to_be_agreed       => ["To be agreed", "Por acordar", "A combinar", "À convenir"]
  :your_price         => ["Your price:", "Su precio:", "Seu preço:", "Votre prix :"]
  :per                => ["per", "por", "por", "par"]
  :pound              => ["lb", "libra", "libra", "livre"]
  :pounds             => ["lb", "libras", "libras", "livres"]
  :sack               => ["sack", "saco", "saca", "sac"]
  :sacks              => ["sacks", "sacos", "sacas", "sacs"]
  :quintals           => ["quintals", "quintales", "quintais", "quintaux"]
  :quantity           => ["Quantity", "Cantidad", "Quantidade", "Quantité"]
  :total              => ["Total", "Total", "Total", "Total"]
  :earlier_offer      => [
    "Our earlier offer:",
    "Nuestra oferta anterior:",
    "Nossa oferta anterior:",
    "Notre offre précédente :",
  ]
  :coffee(:cherry)    => ["cherry", "café cereza", "café cereja", "cerises de café"]
  :coffee(:parchment) => ["parchment", "café pergamino", "café em pergaminho", "café parche"]
  :coffee(:green)     => ["green", "café verde", "café verde", "café vert"]
}

pub fn Language.say(self, phrase: Phrase) -> Text { translations(phrase)[Int(self)] }

pub fn Language.terms(self, terms: Terms) -> Text {
  if self == :en { return words.terms(terms) }
  "{@say(:per)} {@unit(terms.unit)} de {@say(:coffee(terms.stage))}"
}

// All three of the other languages put the weight after the unit.
fn Language.unit(self, unit: Unit) -> Text {
  match unit {
    :kg => "kg"
    :lb => @say(:pound)
    :arroba_25_lb => "arroba de 25 lb"
    :arroba_12_5_kg => "arroba de {@with_own_marks("12.5")} kg"
    :quintal_100_lb => "quintal de 100 lb"
    :quintal_46_kg => "quintal de 46 kg"
    :sack_60_kg => "{@say(:sack)} de 60 kg"
    :sack_69_kg => "{@say(:sack)} de 69 kg"
    :sack_70_kg => "{@say(:sack)} de 70 kg"
    :carga_125_kg => "carga de 125 kg"
  }
}

pub fn Language.quantity(self, count: Int, unit: Unit) -> Text {
  is_one = count == 1
  noun = match unit {
    :lb => @say(if is_one { :pound } else { :pounds })
    :quintal_100_lb | :quintal_46_kg => if is_one { "quintal" } else { @say(:quintals) }
    :sack_60_kg | :sack_69_kg | :sack_70_kg => @say(if is_one { :sack } else { :sacks })

    // These are the same in every language.
    :kg | :arroba_25_lb | :arroba_12_5_kg | :carga_125_kg =>
      return @with_own_marks(words.quantity(count, unit))
  }

  "{@with_own_marks(count.with_commas())} {noun}"
}

pub fn Language.amount(self, amount: Money, currency: Currency) -> Text {
  @with_own_marks(words.amount(amount, currency))
}

// Many growers would read 7,000 as seven. Spanish has both decimal marks, depending on the country,
// so thousands are set apart by a space, which is read the same way everywhere.
fn Language.with_own_marks(self, number: Str) -> Text {
  spaced = number.replace(",", "\u{a0}")
  match self {
    :en => number
    :es => spaced
    :pt | :fr => spaced.replace(".", ",")
  }
}

expect Language.es.amount(7000.50, :hnl) == "L7\u{a0}000.50"
expect Language.pt.amount(2150.50, :brl) == "R$2\u{a0}150,50"

expect Language.en.quantity(1764, :lb) == "1,764 lb"
expect Language.fr.quantity(1764, :lb) == "1\u{a0}764 livres"
expect Language.pt.quantity(1, :sack_60_kg) == "1 saca"
expect Language.es.quantity(12, :sack_69_kg) == "12 sacos"
expect Language.es.quantity(1200, :carga_125_kg) == "1\u{a0}200 cargas"

expect Language.pt.terms(Terms { currency: :brl, unit: :sack_60_kg, stage: :green })
  == "por saca de 60 kg de café verde"

test "a unit keeps its weight in translation" {
  unit = each(Unit.all)
  (weight, name) = unit.label.cut_last(' ')
  if name is not none { expect Language.es.unit(unit).ends_with(" de {weight}") }
}
