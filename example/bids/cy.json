{
  "member": "Cy",
  "values": { "Corner": 1000, "Garden": 800, "Loft": 1050, "Street": 850, "Nook": 500 },
  "limit": 900
}
