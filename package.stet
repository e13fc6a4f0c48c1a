stet 55

limits src/catalogue/main.stet
  may edit args
