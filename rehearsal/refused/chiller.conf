glycol -20C
rehearse refuse prepare
