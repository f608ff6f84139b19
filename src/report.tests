import ./removal { Obstacle }

test flaw_text {
  :missing("a.tif")          => "a.tif is missing"
  :not_a_file("a.tif")       => "a.tif isn't a regular file"
  :wrong_size("a.tif", 3, 5) => "a.tif has 3 bytes, and should have 5"
  :empty("a.tif")            => "a.tif is empty"
  :wrong_checksum("a.tif")   => "a.tif doesn't match its checksum"
}

test skip_text {
  :no_manifest                         => "it has no scene.json"
  :link                                => "it's a link"
  :being_written("a.tif")              => "a.tif is being written"
  :mount_point                         => "it is or holds a mount point"
  :holds_another_scene("b/scene.json") => "it holds another scene, at b/scene.json"
}

fn excuse(why: Obstacle) -> Text { setback_text(Setback { name: "a", why }) }

test excuse {
  :changed               => "couldn't remove a: it has changed since the plan was made"
  :stand_in_changed("b") => "couldn't remove a: b, which replaces it, has changed since the plan was made"
  :being_written("x")    => "couldn't remove a: x is being written"
}
