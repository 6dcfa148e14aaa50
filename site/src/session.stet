// The page's state. The notebook is all that's stored, and the rest follows from it.

import storage
import ./rules/invent
import ./rules/notebook { Notebook }
import ./rules/population { Population }
import ./rules/review { Review }

live saved = storage.slot("notebook", Notebook())

pub live run = @saved.value.run
pub live ledger = @saved.value.ledger(@run)
pub live population = Population.of(invent.visitors(@run.experiment, @run.number))
pub live review = Review.of(@ledger, @population)
pub live finding = @review.findings[@ledger.position]
