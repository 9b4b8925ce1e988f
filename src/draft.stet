// Chooses the dotted walls that make one design into a puzzle.
import random
import ./budget { Budget }
import ./design { Design }
import ./dots { Dots, Links }
import ./dots_by_trial { Trials }
import ./grid { Choice }
import ./offers { Offer }
import ./panel { Panel }
import ./puzzle { Wish }

// How to tell whether one more dotted wall would allow a second answer. Chords are quick and take
// no steps from the budget, but they only work if no repeat ties gaps together.
pub type Method = by_chords(Links) | by_trial(steps_per_trial: Size)

pub data Draft { design: Design, missing: List<Offer>, decoys: List<Offer> }

pub fn Draft.score(self) -> (Int, Int) { (@missing.size, @decoys.size) }

pub fn draft_from(
  panel: Panel,
  method: Method,
  take design: Design,
  offers: [Offer],
  wish: Wish,
  edit budget: Budget,
  edit rng: random.Rng,
) -> Draft {
  claim result.design == old design
  claim method is :by_trial(_) or budget == old budget

  var shuffled = offers.list()
  rng.shuffle(edit shuffled)
  (missing, decoys) = match method {
    :by_chords(links) => {
      var dots = Dots(links, design)
      choose_offers(
        design,
        shuffled,
        wish,
        (offer, other) => dots.try_adding(offer.spot_index(), other),
      )
    }
    :by_trial(steps_per_trial) => {
      var trials = Trials(panel, design, steps_per_trial)
      choose_offers(design, shuffled, wish, (offer, _) => {
        trials.try_adding(panel.outline.spot_at(offer.spot_index()), offer.mark(), edit budget)
      })
    }
  }

  Draft { design, missing, decoys }
}

// Turns walls of the design into dotted ones, and then adds dotted walls at its crossings. Each is
// kept only if the design is still the one answer, once its spot may have the other choice too.
fn choose_offers(
  design: Design,
  offers: [Offer],
  wish: Wish,
  try_adding: fn(Offer, Choice) -> Bool,
) -> (List<Offer>, List<Offer>) {
  var missing = List<Offer>(), decoys = List<Offer>()
  for offer in offers {
    if missing.size == wish.missing { break }
    if design.code_at(offer.spot_index()) == offer.wall().code and try_adding(offer, :crossing) {
      missing.push(offer)
    }
  }

  for offer in offers {
    if missing.is_empty() or decoys.size == wish.decoys { break }
    if design.code_at(offer.spot_index()) == Choice.crossing.code
        and try_adding(offer, offer.wall()) {
      decoys.push(offer)
    }
  }

  (missing, decoys)
}
