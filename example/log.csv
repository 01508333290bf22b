event,item,clerk,task,result
finished,INV-101,Ana,totals,
finished,INV-102,Ana,totals,
audited,INV-101,,,clean
audited,INV-102,,,clean
finished,INV-103,Ana,totals,
finished,INV-104,Ben,totals,
finished,INV-105,Ana,totals,
finished,INV-106,Ana,totals,
finished,INV-107,Ben,totals,
finished,INV-108,Ana,vendors,
audited,INV-107,,,clean
audited,INV-104,,,clean
finished,INV-109,Ben,totals,
audited,INV-105,,,critical
