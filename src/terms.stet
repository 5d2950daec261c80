// What a deal sells.
import json { Json }
import ./names { SponsorId }
import ./scope { Scope }

pub type Reais = Decimal(2)
pub type Price = Reais where 0 <= it <= 100_000_000_000

// A part of a deal that has a price of its own.
pub data Item { scopes: List<Scope>, exclusive: Bool, price: Price }
pub Item is Json

// A deal that has been signed.
pub data Contract { id: Text, sponsor: SponsorId, items: List<Item> }

// Who did something, and when.
pub data Stamp is Json { by: Text, at: Moment }
