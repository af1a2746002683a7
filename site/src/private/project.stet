// Everything that's saved. It's the only place where the studio's costs are kept.
import json { Json }
import ../rules/heading { Heading }
import ../rules/line { LineId }
import ../rules/price { Price }
import ../rules/quote { Quote }

// A line that has no entry hasn't been costed yet.
pub type Costs = Map<LineId, Price>

pub data Project { heading: Heading, quote: Quote, costs: Costs }
pub Project is Json
