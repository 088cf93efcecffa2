// The page's state: the plan, which is saved in the browser, and what follows from it.
import storage
import ./ledger { Ledger }
import ./plan

live saved = storage.slot("summer", plan.example)

pub live summer = @saved.value
pub live figures = Ledger(@summer)
