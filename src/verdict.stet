// Words an accusation and its verdict, for the whole table.
import ./accusation { Accusation, Ruling }
import ./cards
import ./command { Name }
import ./deal { Deal }

pub fn charge(deal: Deal, names: [Name], accusation: Accusation) -> Text {
  Accusation { accuser, accused, trick, .. } = accusation
  card = cards.name(deal.tricks[trick].play_by(accused).card)
  suit = deal.tricks[trick].led_suit().name
  "\n!! {names[accuser]} accuses {names[accused]} of playing {card} in trick {trick + 1} while holding {suit}."
}

pub fn fine(ruling: Ruling, names: [Name]) -> Text {
  Ruling { accuser, accused, is_guilty, .. } = ruling
  (payer, payee) = if is_guilty { (accused, accuser) } else { (accuser, accused) }
  "{names[payer]} pays {names[payee]} a fine of {ruling.gain(payee)}."
}
