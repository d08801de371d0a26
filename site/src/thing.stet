// Something that has been tossed in.
import ./body { Body }
import ./shapes { Kind }

pub data Thing { kind: Kind, body: Body }

// Each thing has a number of its own, and they're in the order that they were tossed.
pub type Things = Map<Int, Thing>
