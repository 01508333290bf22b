event,item,clerk,task,result
finished,INV-101,Ana,totals,
audited,INV-101,,,clean
finished,INV-102,Ana,totals,
audited,INV-102,,,clean
finished,INV-103,Ana,totals,
adopted,feb,,totals,
finished,INV-104,Ana,totals,
finished,INV-105,Ana,vendors,
