// The reunion that's being planned, which is saved in the browser.
import json { Json }
import storage
import ./rules/invented
import ./rules/plan { Plan }

pub data Reunion { title: Text, plan: Plan }
pub Reunion is Json

live store = storage.slot("reunion", Reunion { title: invented.title, plan: invented.shared_out() })

pub live title = @store.value.title
pub live current = @store.value.plan
pub live ledger = @current.ledger
