# A made-up herd in four countries' books. ? is a parent that the book doesn't know.
# animal      sire          dam
CA:Northstar  US:Ranger     CA:Maple
CA:Clover     NL:Tjerk      CA:Daisy
CA:Maple      NL:Adema      ?
CA:Daisy      US:Chief      CA:Willow
CA:Willow     ?             ?

US:Ranger     US:Chief      US:Belle
US:Chief      US:Pioneer    US:Liberty
US:Belle      DE:Kaiser     ?
US:Liberty    US:Pioneer    ?
US:Pioneer    ?             ?

NL:Tjerk      NL:Adema      DE:Heidi
NL:Adema      ?             ?

DE:Heidi      DE:Kaiser     ?
DE:Kaiser     ?             ?
