// A story, and the changes that can be made to it.
import server/store
import ./prose { Title }

pub type Story { pub title: Title }
pub Story is store.Row
