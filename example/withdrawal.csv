event,item,clerk,task,result
finished,INV-103,Ana,totals,
finished,INV-104,Ana,totals,
finished,INV-105,Ana,totals,
finished,INV-106,Ana,totals,
audited,INV-104,,,clean
audited,INV-105,,,clean
withdrawn,INV-103,,,
