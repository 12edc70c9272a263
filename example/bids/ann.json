{
  "member": "Ann",
  "values": { "Corner": 1250, "Garden": 950, "Loft": 800, "Street": 650, "Nook": 550 }
}
