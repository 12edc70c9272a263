{
  "member": "Dee",
  "values": { "Corner": 950, "Garden": 850, "Loft": 850, "Street": 900, "Nook": 650 }
}
