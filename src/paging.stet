// What the paged lists share.

pub type PageSize = Int where 1 <= it <= 200
