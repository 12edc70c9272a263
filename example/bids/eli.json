{
  "member": "Eli",
  "values": { "Corner": 1000, "Garden": 900, "Loft": 800, "Street": 700, "Nook": 800 },
  "limit": 600
}
