// The three things that one imaging device has to know to call another: its name on the network,
// which DICOM calls an AE title, its host and its port.
import addr
import json { Json }

pub const max_ae_title_size = 16

pub type AeTitle = Text where is_ae_title(it), "isn't an AE title"

// A host is kept in one spelling, so two hosts are the same just when their text is.
pub type Host = Text where standard_host(it) == it, "isn't an IP address or a lower-case host name"

pub type Port = Int where 1 <= it <= 65_535

pub data Settings { ae_title: AeTitle, host: Host, port: Port }
pub Settings is Json

pub table Field | label: Str | noun: Str {
  ae_title      | "AE title" | "AE title"
  host          | "Host"     | "host"
  port          | "Port"     | "port"
}

// DICOM ignores the spaces round an AE title, but its capitals matter.
pub fn read_ae_title(typed: Str) -> AeTitle? { AeTitle.of(typed.trim()) }

pub fn read_host(typed: Str) -> Host? {
  text = typed.trim()
  Host.of(try standard_host(unpadded(text) else text))
}

pub fn read_port(typed: Str) -> Port? { Port.of(try typed.trim().parse_digits(10)) }

fn is_ae_title(text: Str) -> Bool {
  1 <= text.size <= max_ae_title_size
    and text == text.trim()
    and text.bytes.all(byte => byte is ' '..='~' and byte != '\\')
}

// Many consoles show an IP address with three digits to each number, as in 010.010.000.020.
fn unpadded(text: Str) -> Text? {
  var numbers = List<Text>()
  for part in text.split('.') {
    if part.size > 3 { return none }
    numbers.push("{try part.parse_digits(10)}")
  }

  numbers.join(".")
}

fn standard_host(text: Str) -> Text? {
  if addr.parse(text) is some(address) { return "{address}" }

  name = (text.strip_suffix(".") else text).lower_ascii()
  labels = name.split('.').list()
  last_label = try labels.last()

  // A name that ends in a number is a mistyped IP address, such as 10.0.0.300.
  if last_label.bytes.all(byte => byte.is_digit()) { return none }
  if name.size <= 253 and labels.all(is_host_label) { name } else { none }
}

fn is_host_label(label: Str) -> Bool {
  1 <= label.size <= 63 and label.bytes.all(byte => byte is 'a'..='z' | '0'..='9' | '-' | '_')
}

pub fn Settings.text_of(self, field: Field) -> Text {
  match field {
    :ae_title => "{@ae_title}"
    :host => "{@host}"
    :port => "{@port}"
  }
}

pub fn Settings.differs_in(self, other: Settings, field: Field) -> Bool {
  match field {
    :ae_title => @ae_title != other.ae_title
    :host => @host != other.host
    :port => @port != other.port
  }
}

// The host and the port, as in 10.0.0.5:104.
pub fn Settings.address(self) -> Text { addr.join_host_port(@host, u16(@port)) }

pub fn Settings.summary(self) -> Text { "{@ae_title} at {@address()}" }

pub fn Settings.shares_address_with(self, other: Settings) -> Bool {
  @host == other.host and @port == other.port
}
