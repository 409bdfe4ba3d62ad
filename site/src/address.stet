// The browser's address, and the family's link that it may have in it.
import router
import ./link
import ./play

pub live without_link =
  link.page_at(router.url) else panic("a browser's address is always on its site")

pub fn has_bad_link() -> Bool {
  router.query("family") is some(value) and link.family_in(value) is none
}

task follow_link {
  value = router.query("family") else return
  seed = link.family_in(value) else return
  await play.switch_to(seed)
  drop_link()
}

// Takes the link out of the address, or a reload would follow it again.
pub fn drop_link() { router.replace(@without_link) }
