{
  "member": "Bo",
  "values": { "Corner": 1100, "Garden": 1050, "Loft": 750, "Street": 600, "Nook": 700 }
}
