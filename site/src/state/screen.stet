const upright_phone = "(max-width: 600px) and (orientation: portrait)"

pub var is_upright = Window.matches_media(upright_phone)

task follow_size {
  loop {
    await Window.wait_for(["resize"])
    @is_upright = Window.matches_media(upright_phone)
  }
}
