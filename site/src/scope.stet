// The part of the books that's being looked at.
import ./desk
import ./rules/bands { age, combine }

pub live accounts = desk.known.accounts
pub live aging = combine(@accounts.map(account => age(account, desk.day)))
pub live invoices = @accounts.flat_map(account => account.invoices)
