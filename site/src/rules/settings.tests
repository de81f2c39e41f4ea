test "an AE title keeps its capitals and loses the spaces round it" {
  expect read_ae_title("  Pacs_Main ") == "Pacs_Main"
  expect read_ae_title("SIXTEEN_LETTERS_") == "SIXTEEN_LETTERS_"
}

test "an AE title that DICOM forbids is refused" {
  expect read_ae_title(each("", "   ", "SEVENTEEN_LETTERS", "A\\B", "RÖNTGEN", "A\tB")) is none
}

test "two spellings of one host read the same" {
  expect read_host(" PACS.Example.org. ") == "pacs.example.org"
  expect read_host("FD00:0:0:0:0:0:0:1") == "fd00::1"
  expect read_host("10.0.0.5") == "10.0.0.5"
}

test "a padded IP address is read in decimal, without its zeros" {
  expect read_host(" 010.010.000.020 ") == "10.10.0.20"
  expect read_host("010.0.0.5") == "10.0.0.5" and read_host("192.168.008.09") == "192.168.8.9"
  expect read_host("007.example") == "007.example"
  expect read_host(each("010.000.000.256", "010.000.020", "0010.0.0.5", "010..0.5", "010")) is none
}

test "a mistyped host is refused" {
  typed = each("", "10.0.0.300", "10.0.5", "10.0.0.5:104", "pacs main", "pacs..org")
  expect read_host(typed) is none
}

test "a port is a number from 1 to 65535" {
  expect read_port(" 1") == 1 and read_port("65535") == 65_535
  expect read_port(each("", "0", "65536", "-104", "10.4", "dicom")) is none
}

test "an IPv6 address is written in brackets before its port" {
  host = read_host("fd00::1") else panic("that's a host")
  expect Settings { ae_title: "CT1", host, port: 104 }.summary() == "CT1 at [fd00::1]:104"
}
