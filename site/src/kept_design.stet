// The one design that the browser's storage keeps. The game says when to keep it.
import ./design { Design }
import ./kept

// The first two say how the page opened, and the others what became of the player's latest change.
pub type Standing = opened | unreadable | stored | unstored

pub var standing = Standing.opened

const storage_key = "design"

// Call this only as the page opens, so that another tab's design never changes this one's plate.
pub fn bring_back() -> Design? {
  design = kept.read(try Storage.get(:local, storage_key))
  if design is none { @standing = :unreadable }
  design
}

pub fn store(design: Design) {
  claim before Storage.set(_, key, _) { key == "design" }

  @standing = if Storage.set(:local, storage_key, kept.write(design)) { :stored } else { :unstored }
}
