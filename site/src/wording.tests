expect initial("émile") == "É"
expect listed(["Ada"]) == "Ada" and listed(["Ada", "Ben", "Cy"]) == "Ada, Ben and Cy"
