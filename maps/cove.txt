name: Cove
metres per square: 50
|@####~.|
|.oooo~o| H1=10; H2=10; H3=5; H4=2; Cabin=1
