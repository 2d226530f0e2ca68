// The most roses that each act has won, which the browser keeps between visits.
import json { Json }
import storage
import ../rules/acts { Act }
import ../rules/roses { RoseCount }

data Scrapbook { roses: Map<Text, RoseCount> = Map() }
Scrapbook is Json

live saved = storage.slot("scrapbook", Scrapbook {})

pub fn best(act: Act) -> RoseCount { @saved.value.roses.get(act.name) else 0 }

pub fn record(act: Act, won: RoseCount) {
  @saved.change(it => it.roses[act.name] = max(won, it.roses.get(act.name) else 0))
}
