import messages
import ./example { example_register }

with Intl = messages.English {}

test "a refused retirement names every scanner, however many there are" {
  var register = example_register()
  register.record(Step { device: 12, change: :retire }) catch refusal {
    expect explain_refusal(register.network.devices, refusal)
      == "It’s still the only path to an archive. That path works now for X-ray Room 3 (X-ray), Breast Unit (Mammography, Tomosynthesis), Harbour X-ray (X-ray), and Screening Van (Mammography). That path needs mending for Harbour Ultrasound (Ultrasound)."
    return
  }

  panic("Brigid Router was retired")
}
